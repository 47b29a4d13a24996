// A family that doesn't read English.
import test_tabs { css, open_tab }
import server/scenarios { checkpoint }
import ./account
import ./main { play }
import ./sign_ins
import ./helpers/accounts { mailed_code, signed_in }
import ./helpers/agency { Agency, attempt, two_families }
import ./helpers/samples { goods, payment, rent }
import ./helpers/screens { asked, reasons }

with scenarios, test_tabs

test "a question that's asked in Spanish reaches the caseworker in English" {
  play(() => {
    agency = Agency()
    _ = agency.enter(agency.beds(3, :bought(270)))
    home = agency.family.open_tab("/")
    home.click("Language: English")
    home.click("Español")
    home.click("Algo no está bien: Beds × 3")
    home.click("No recibimos esto.")
    home.click("Enviar la pregunta")
    expect home.texts(css(".about"))[0].contains("En la lista: Cama")
    expect agency.caseworker.open_tab("/to-do").texts(css(".note p")) == ["We did not get this."]
  })
}

test "an invitation's link still works after its reader chooses a language" {
  play(() => {
    (agency, since) = (Agency(), checkpoint())
    agency.supervisor.send(Server.sign_ins.invite(agency.family_id, "Omar", "omar@example.com"))
    tab = open_tab("/reset#{mailed_code("omar", since)}")
    tab.click("Español")
    tab.type("Contraseña", "a-password")
    tab.click("Guardar la contraseña")
    expect signed_in("omar").send(Server.account.me()).name == "Omar"
  })
}

test "a family can tick a line in each language" {
  (language, yes) = each(
    ("es", "Sí, lo recibimos"),
    ("fr", "Oui, nous l’avons reçu"),
    ("uk", "Так, отримали"),
    ("ar", "نعم، استلمناه"),
  )
  play(() => {
    agency = Agency()
    id = agency.enter(agency.beds(3, :bought(270)))
    agency.family.open_tab("/?lang={language}").click("{yes}: Beds × 3")
    expect agency.line(id).stage is :confirmed
  })
}

test "a card's warning, and its request to wait, are in each language" {
  (language, warning, waiting) = each(
    ("es", "del dinero para las cosas básicas", "Otra persona tiene que responder primero"),
    (
      "fr",
      "de l’argent prévu pour les objets essentiels",
      "Une autre personne doit d’abord répondre",
    ),
    ("uk", "із грошей на необхідні речі", "Спочатку має відповісти хтось інший"),
    ("ar", "من المال المخصص للأساسيات", "يجب أن يرد شخص آخر"),
  )
  play(() => {
    agency = Agency()
    id = agency.enter(goods("Gift card", 1, :bought(1_000)))
    for _ in 0..20 { attempt(agency, agency.family, id, :question) }
    home = agency.family.open_tab("/?lang={language}")
    home.click(css("[role=tab]:nth-child(3)"))
    expect home.has_text(css(".line"), warning) and home.has_text(css(".line"), waiting)
  })
}

test "a bill, what's kept for it and what it's short by are in each language" {
  (language, bills, due, kept, short) = each(
    ("es", "Facturas", "Por pagar", "Guardado para facturas", "para pagar las facturas"),
    ("fr", "Factures", "À payer", "Gardé pour les factures", "pour payer les factures"),
    ("uk", "Рахунки", "До сплати", "Відкладено на рахунки", "На оплату рахунків бракує"),
    ("ar", "الفواتير", "مستحقة", "محفوظ للفواتير", "لدفع الفواتير"),
  )
  play(() => {
    agency = Agency()
    _ = agency.add_bill(rent())
    home = agency.family.open_tab("/?lang={language}")
    home.click(bills)
    expect home.texts(css(".standing .badge")) == [Text(due)]
    expect home.has_text(css(".sum"), kept) and home.has_text(css(".short"), short)
  })
}

test "a family can say that a bill was paid in each language" {
  (language, yes, toward) = each(
    ("es", "Sí, se pagó", "Para la factura: Rent"),
    ("fr", "Oui, cela a été payé", "Pour la facture"),
    ("uk", "Так, це сплачено", "За рахунком: Rent"),
    ("ar", "نعم، تم الدفع", "للفاتورة"),
  )
  play(() => {
    agency = Agency()
    id = agency.enter(payment(agency.add_bill(rent()), 300))
    home = agency.family.open_tab("/?lang={language}")
    expect home.has_text(css(".line .about"), toward)
    home.click("{yes}: Rent")
    expect agency.line(id).stage is :confirmed
  })
}

test "a family is asked about a payment, and can say that it wasn't paid, in each language" {
  (language, heading, not_paid, both) = each(
    ("es", "¿Se hicieron estos pagos?", "Esto no se pagó.", "se pagaron las facturas"),
    ("fr", "Ces paiements ont-ils été faits", "Cela n’a pas été payé.", "ont-elles été payées"),
    ("uk", "Чи це сплачено?", "Це не сплачено.", "чи сплачено рахунки"),
    ("ar", "هل تم دفع هذه المبالغ؟", "لم يتم دفع هذا.", "وهل تم دفع الفواتير"),
  )
  play(() => {
    agency = Agency()
    id = agency.enter(payment(agency.add_bill(rent()), 300))
    home = agency.family.open_tab("/?lang={language}")
    expect asked(home)[0].starts_with(heading) and home.texts(css(".line h3")) == ["Rent"]
    home.click(css(".answers button:last-child"))
    expect reasons(home).size == 3
    home.click(not_paid)
    home.click(css("dialog .primary"))
    expect agency.line(id).history[1].step is :questioned(question)
      and question.concern is :not_paid

    _ = agency.enter(agency.beds(1, :donated))
    _ = agency.enter(payment(agency.add_bill(rent()), 300))
    home.reload()
    expect asked(home)[0].contains(both)
  })
}

test "both families read of a move in each language" {
  (language, badge, left, came) = each(
    ("es", "Pasado a otra hoja", "Pasado a la hoja de otra familia", "Pasado aquí"),
    ("fr", "Déplacé vers une autre fiche", "Déplacé vers la fiche", "Déplacé ici"),
    ("uk", "Перенесено до іншої відомості", "Перенесено до відомості", "Перенесено сюди"),
    ("ar", "نُقل إلى كشف آخر", "نُقل إلى كشف أسرة أخرى", "نُقل إلى هنا"),
  )
  play(() => {
    (haddads, okafors) = two_families()
    _ = haddads.move(haddads.enter(haddads.beds(1, :donated)), okafors)
    first = haddads.family.open_tab("/?lang={language}")
    first.click(css("[role=tab]:nth-child(3)"))
    expect first.texts(css(".line .badge")) == [Text(badge)] and first.has_text(css(".note"), left)
    second = okafors.family.open_tab("/?lang={language}")
    second.click(css("summary"))
    expect second.has_text(css(".history"), came)
  })
}
