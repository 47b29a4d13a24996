// Choosing a language. Each but English has a catalog in site/catalogs.
import icons { Icon }
import locale
import router
import widgets/menus

// Each is named as its own readers write it.
table Language | own_name: Str {
  en           | "English"
  es           | "Español"
  fr           | "Français"
  uk           | "Українська"
  ar           | "العربية"
}

pub view LanguageMenu() {
  live current = Language.from_name(locale.language()) else :en

  <menus.Menu class="ghost" aria-label="Language: {@current.own_name}">
    view label() {
      <Icon name={icons.languages}/><span class="wide-only">{@current.own_name}</span>
    }
    for language in Language.all {
      <menus.MenuLink href="?lang={language.name}" lang={language.name}>
        {language.own_name}
      </menus.MenuLink>
    }
  </menus.Menu>
}

// A visitor sees them all at once, since they may not be able to read a menu's label.
pub view LanguageLinks() {
  <p class="row languages">
    for language in Language.all {
      // An invitation's code is in the fragment, so the link has to keep that.
      <a href="?lang={language.name}#{router.fragment()}" lang={language.name}>
        {language.own_name}
      </a>
    }
  </p>
}
