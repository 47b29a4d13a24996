// Small pieces that several screens draw.
import icons { Icon }
import locale
import ../../share/money { Money, currency }
import ../../share/needs { Picture }
import ../../share/shortfall { Shortage }
import ./words { Say, say, say_parts }

pub fn dollars(amount: Money) -> Text { locale.money(amount, currency) }

// A browser reorders a date, an amount or a name with the words beside it, if they run the other
// way. So each is drawn in a <bdi> of its own, and never as part of a longer text.

pub view Dollars(amount: Money) { <bdi>{dollars(amount)}</bdi> }

pub view Said(message: Say) {
  <span>
    for i, part in say_parts(message) key i {
      if part.tag == "bdi" { <bdi>{part.text}</bdi> } else { {part.text} }
    }
  </span>
}

pub view Counted(name: Str, count: Int?) {
  <span>
    <bdi>{name}</bdi>
    if count is some(number) { " × {number}" }
  </span>
}

// Shows nothing for a line that leaves the money for essentials and for bills alone.
pub view Warnings(used: Shortage) {
  if used.essentials > 0 {
    <div class="alert warning">
      <Said message={:uses_essentials_money(dollars(used.essentials))}/>
    </div>
  }
  if used.bills > 0 {
    <div class="alert warning"><Said message={:uses_bills_money(dollars(used.bills))}/></div>
  }
}

pub view PictureIcon(picture: Picture) {
  <span class="picture">
    match picture {
      :bed => <Icon name={icons.bed_single}/>
      :bedding => <Icon name={icons.layers}/>
      :table => <TableIcon/>
      :chair => <Icon name={icons.armchair}/>
      :sofa => <Icon name={icons.sofa}/>
      :lamp => <Icon name={icons.lamp}/>
      :cooking => <Icon name={icons.cooking_pot}/>
      :dishes => <Icon name={icons.utensils}/>
      :bath => <Icon name={icons.towel_rack}/>
      :cleaning => <Icon name={icons.spray_can}/>
      :food => <Icon name={icons.shopping_basket}/>
      :clothes => <Icon name={icons.shirt}/>
      :school => <Icon name={icons.backpack}/>
      :baby => <Icon name={icons.baby}/>
      :phone => <Icon name={icons.smartphone}/>
      :travel => <Icon name={icons.bus}/>
      :box => <Icon name={icons.package}/>
    }
  </span>
}

// Lucide's only tables are spreadsheets.
view TableIcon() {
  <svg
    viewBox="0 0 24 24"
    fill="none"
    stroke="currentColor"
    stroke-width="1.8"
    stroke-linecap="round"
    stroke-linejoin="round"
    aria-hidden="true"
  >
    <path d="M2 11l4-5h12l4 5zM4 11v8M20 11v8M8 11v4M16 11v4"/>
  </svg>
}
