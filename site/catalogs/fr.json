{
  "site/src/words.Say.household: {adults, plural, one {# adult} other {# adults}}{children, plural, =0 {} one {, # child} other {, # children}}": "{adults, plural, one {# adulte} other {# adultes}}{children, plural, =0 {} one {, # enfant} other {, # enfants}}",
  "site/src/words.Say.arrival: Arrival: <bdi>{date}</bdi>": "Arrivée : <bdi>{date}</bdi>",
  "site/src/words.Say.caseworker: Caseworker: <bdi>{name}</bdi>": "Travailleur social : <bdi>{name}</bdi>",
  "site/src/words.Say.who_can_confirm: Who can confirm": "Qui peut confirmer",
  "site/src/words.Say.only_the_family: Only the family can say what has reached them. The staff cannot do it for them.": "Seule la famille peut dire ce qu’elle a reçu. Le personnel ne peut pas le faire à sa place.",
  "site/src/words.Say.invited: Invited": "Invitation envoyée",
  "site/src/words.Say.allowance: Allowance": "Allocation",
  "site/src/words.Say.allowance_hint: A fixed amount that belongs to the family.": "Une somme fixe qui appartient à la famille.",
  "site/src/words.Say.spent: Spent": "Dépensé",
  "site/src/words.Say.spent_hint: Purchases that were confirmed and accepted. Donations cost nothing.": "Les achats confirmés et acceptés. Les dons ne coûtent rien.",
  "site/src/words.Say.handed_over: Already handed over": "Déjà remis",
  "site/src/words.Say.handed_over_hint: Money that the family has received.": "L’argent que la famille a reçu.",
  "site/src/words.Say.being_checked: Being checked": "En vérification",
  "site/src/words.Say.being_checked_hint: Set aside until the family confirms it and a supervisor accepts it.": "Mis de côté jusqu’à ce que la famille confirme et qu’un responsable accepte.",
  "site/src/words.Say.remaining: What remains": "Ce qui reste",
  "site/src/words.Say.held_back: Held back": "Réservé",
  "site/src/words.Say.held_back_hint: To buy the essentials that are still missing.": "Pour acheter les objets essentiels qui manquent encore.",
  "site/src/words.Say.capped_hint: The missing essentials cost <bdi>{cost}</bdi>, so all that remains is held back.": "Les objets essentiels qui manquent coûtent <bdi>{cost}</bdi>, donc tout ce qui reste est réservé.",
  "site/src/words.Say.kept_for_bills: Kept for bills": "Gardé pour les factures",
  "site/src/words.Say.kept_hint: To pay what is still unpaid on the bills.": "Pour payer ce qui reste dû sur les factures.",
  "site/src/words.Say.kept_capped_hint: The bills need <bdi>{unpaid}</bdi>, so all that remains after the essentials is kept.": "Il faut <bdi>{unpaid}</bdi> pour les factures, donc tout ce qui reste après les objets essentiels est gardé.",
  "site/src/words.Say.free: Free to hand over": "Peut être remis",
  "site/src/words.Say.of_allowance: from an allowance of <bdi>{allowance}</bdi>": "sur une allocation de <bdi>{allowance}</bdi>",
  "site/src/words.Say.how_it_adds_up: How it adds up": "Le détail du calcul",
  "site/src/words.Say.still_missing: Still missing": "Ce qui manque",
  "site/src/words.Say.nothing_missing: Every essential has arrived.": "Tous les objets essentiels sont arrivés.",
  "site/src/words.Say.have_arrived: Arrived": "Déjà arrivé",
  "site/src/words.Say.count_of: {count} of {needed} received": "Reçu : {count} sur {needed}",
  "site/src/words.Say.unconfirmed: Not confirmed yet: {count}": "Pas encore confirmé : {count}",
  "site/src/words.Say.bills: Bills": "Factures",
  "site/src/words.Say.short_by: The bills are short by <bdi>{amount}</bdi>.": "Il manque <bdi>{amount}</bdi> pour payer les factures.",
  "site/src/words.Say.due_on: Due date: <bdi>{date}</bdi>": "Échéance : <bdi>{date}</bdi>",
  "site/src/words.Say.unpaid: Unpaid: <bdi>{amount}</bdi>": "Reste à payer : <bdi>{amount}</bdi>",
  "site/src/words.Say.payment_of: Payment of <bdi>{amount}</bdi>": "Paiement de <bdi>{amount}</bdi>",
  "site/src/words.Say.added_by: Added by <bdi>{name}</bdi>": "Ajoutée par <bdi>{name}</bdi>",
  "site/src/words.Say.cancelled_by: Cancelled by <bdi>{name}</bdi>": "Annulée par <bdi>{name}</bdi>",
  "site/src/words.Say.bill_cancelled: Cancelled": "Annulée",
  "site/src/words.Say.bill_questioned: Questioned": "Question posée",
  "site/src/words.Say.bill_overdue: Overdue": "En retard",
  "site/src/words.Say.bill_due: Due": "À payer",
  "site/src/words.Say.bill_paid: Paid": "Payée",
  "site/src/words.Say.for_you: For you": "Pour vous",
  "site/src/words.Say.essentials: Essentials": "Essentiels",
  "site/src/words.Say.all_lines: All lines": "Tout",
  "site/src/words.Say.nothing_for_you: Nothing is waiting for you.": "Rien ne vous attend.",
  "site/src/words.Say.no_lines: Nothing has been entered yet.": "Rien n’a encore été inscrit.",
  "site/src/words.Say.money_handed_over: Money handed over": "Argent remis",
  "site/src/words.Say.donated: Donated": "Don",
  "site/src/words.Say.cash: Cash": "Espèces",
  "site/src/words.Say.bank_check: Check": "Chèque",
  "site/src/words.Say.card: Prepaid card": "Carte prépayée",
  "site/src/words.Say.transfer: Bank transfer": "Virement bancaire",
  "site/src/words.Say.counts_toward: On the list: <bdi>{name}</bdi>, <bdi>{price}</bdi> each": "Sur la liste : <bdi>{name}</bdi>, <bdi>{price}</bdi> l’unité",
  "site/src/words.Say.toward_bill: For the bill: <bdi>{name}</bdi>, due <bdi>{date}</bdi>": "Pour la facture : <bdi>{name}</bdi>, échéance le <bdi>{date}</bdi>",
  "site/src/words.Say.uses_essentials_money: This uses <bdi>{amount}</bdi> of the money for essentials.": "Ceci utilise <bdi>{amount}</bdi> de l’argent prévu pour les objets essentiels.",
  "site/src/words.Say.uses_bills_money: This uses <bdi>{amount}</bdi> of the money for bills.": "Ceci utilise <bdi>{amount}</bdi> de l’argent prévu pour les factures.",
  "site/src/words.Say.see_receipt: See the receipt": "Voir le reçu",
  "site/src/words.Say.must_wait: That is too many changes in a row. Someone else has to answer first.": "Cela fait trop de changements à la suite. Une autre personne doit d’abord répondre.",
  "site/src/words.Say.is_waiting: Waiting for the family": "En attente de la famille",
  "site/src/words.Say.is_questioned: Questioned by the family": "La famille a une question",
  "site/src/words.Say.is_confirmed: Confirmed by the family": "Confirmé par la famille",
  "site/src/words.Say.is_returned: Returned to the caseworker": "Renvoyé au travailleur social",
  "site/src/words.Say.is_accepted: Accepted": "Accepté",
  "site/src/words.Say.is_withdrawn: Withdrawn": "Retiré",
  "site/src/words.Say.is_moved: Moved to another sheet": "Déplacé vers une autre fiche",
  "site/src/words.Say.did_these_reach_you: Did these reach you?": "Avez-vous reçu ceci ?",
  "site/src/words.Say.say_yes_only: Say yes only to what you really received.": "Dites oui seulement pour ce que vous avez vraiment reçu.",
  "site/src/words.Say.were_these_paid: Were these paid?": "Ces paiements ont-ils été faits ?",
  "site/src/words.Say.say_yes_if_paid: Say yes only to what was really paid.": "Dites oui seulement pour ce qui a vraiment été payé.",
  "site/src/words.Say.reached_and_paid: Did these reach you, and were the bills paid?": "Avez-vous reçu ceci, et les factures ont-elles été payées ?",
  "site/src/words.Say.say_yes_to_either: Say yes only to what you really received, or to what was really paid.": "Dites oui seulement pour ce que vous avez vraiment reçu, ou ce qui a vraiment été payé.",
  "site/src/words.Say.we_got_it: Yes, we got it": "Oui, nous l’avons reçu",
  "site/src/words.Say.it_was_paid: Yes, it was paid": "Oui, cela a été payé",
  "site/src/words.Say.something_wrong: Something is wrong": "Il y a un problème",
  "site/src/words.Say.what_is_wrong: What is wrong?": "Quel est le problème ?",
  "site/src/words.Say.tell_us_more: Tell us more if you wish, in any language": "Dites-en plus si vous voulez, dans la langue de votre choix",
  "site/src/words.Say.asking_is_safe: It is always OK to ask. Your caseworker and their supervisor can read your question.": "Vous avez toujours le droit de demander. Votre travailleur social et son responsable peuvent lire votre question.",
  "site/src/words.Say.send_question: Send the question": "Envoyer la question",
  "site/src/words.Say.cancel: Cancel": "Annuler",
  "site/src/words.Say.history: History": "Historique",
  "site/src/words.Say.entered_by: Entered by <bdi>{name}</bdi>": "Inscrit par <bdi>{name}</bdi>",
  "site/src/words.Say.corrected_by: Corrected by <bdi>{name}</bdi>": "Corrigé par <bdi>{name}</bdi>",
  "site/src/words.Say.receipt_from: Receipt added by <bdi>{name}</bdi>": "Reçu ajouté par <bdi>{name}</bdi>",
  "site/src/words.Say.reply_from: Reply from <bdi>{name}</bdi>": "Réponse de <bdi>{name}</bdi>",
  "site/src/words.Say.withdrawn_by: Withdrawn by <bdi>{name}</bdi>": "Retiré par <bdi>{name}</bdi>",
  "site/src/words.Say.moved_out_by: Moved to another family's sheet by <bdi>{name}</bdi>": "Déplacé vers la fiche d’une autre famille par <bdi>{name}</bdi>",
  "site/src/words.Say.moved_in_by: Moved here from another family's sheet by <bdi>{name}</bdi>": "Déplacé ici depuis la fiche d’une autre famille par <bdi>{name}</bdi>",
  "site/src/words.Say.confirmed_by: Confirmed by <bdi>{name}</bdi>": "Confirmé par <bdi>{name}</bdi>",
  "site/src/words.Say.questioned_by: Question from <bdi>{name}</bdi>": "Question de <bdi>{name}</bdi>",
  "site/src/words.Say.accepted_by: Accepted by <bdi>{name}</bdi>": "Accepté par <bdi>{name}</bdi>",
  "site/src/words.Say.returned_by: Returned by <bdi>{name}</bdi>": "Renvoyé par <bdi>{name}</bdi>",
  "site/src/words.Say.not_received: We did not get this.": "Nous ne l’avons pas reçu.",
  "site/src/words.Say.wrong_number: We got a different number or amount.": "Nous avons reçu une autre quantité ou une autre somme.",
  "site/src/words.Say.damaged: It is broken or we cannot use it.": "C’est cassé ou nous ne pouvons pas l’utiliser.",
  "site/src/words.Say.wrong_price: The price looks wrong.": "Le prix semble incorrect.",
  "site/src/words.Say.not_paid: This was not paid.": "Cela n’a pas été payé.",
  "site/src/words.Say.wrong_amount: The amount looks wrong.": "Le montant semble incorrect.",
  "site/src/words.Say.other_concern: We have another question.": "Nous avons une autre question.",
  "site/src/words.Say.statement: Statement": "Relevé",
  "site/src/words.Say.print: Print": "Imprimer",
  "site/src/words.Say.back: Back": "Retour",
  "site/src/words.Say.item: Item": "Article",
  "site/src/words.Say.date: Date": "Date",
  "site/src/words.Say.status: Status": "État",
  "site/src/words.Say.amount: Amount": "Montant",
  "site/src/words.Say.welcome: Welcome": "Bienvenue",
  "site/src/words.Say.tagline: See what has arrived, what is still missing, and what money is yours.": "Voyez ce qui est arrivé, ce qui manque encore et l’argent qui vous revient.",
  "site/src/words.Say.email: Email": "Adresse e-mail",
  "site/src/words.Say.password: Password": "Mot de passe",
  "site/src/words.Say.sign_in: Sign in": "Se connecter",
  "site/src/words.Say.forgot_password: Forgot your password?": "Mot de passe oublié ?",
  "site/src/words.Say.sign_in_again: Sign in again": "Reconnectez-vous",
  "site/src/words.Say.session_ended: Your session has ended.": "Votre session est terminée.",
  "site/src/words.Say.start_again: Start again": "Recommencer",
  "site/src/words.Say.your_account: Your account": "Votre compte",
  "site/src/words.Say.change_password: Change password": "Changer le mot de passe",
  "site/src/words.Say.sign_out: Sign out": "Se déconnecter",
  "site/src/words.Say.current_password: Current password": "Mot de passe actuel",
  "site/src/words.Say.new_password: New password": "Nouveau mot de passe",
  "site/src/words.Say.password_changed: Your password has been changed.": "Votre mot de passe a été changé.",
  "site/src/words.Say.send_link: Send a link": "Envoyer un lien",
  "site/src/words.Say.link_sent: If that address has an account, a link is on its way. We send at most one every ten minutes. If your invitation has expired, ask to be invited again.": "Si cette adresse a un compte, un lien va arriver. Nous en envoyons au plus un toutes les dix minutes. Si votre invitation a expiré, demandez-en une autre.",
  "site/src/words.Say.choose_password: Choose a password": "Choisissez un mot de passe",
  "site/src/words.Say.password_set: Your password has been set.": "Votre mot de passe est enregistré.",
  "site/src/words.Say.sign_in_with_it: Sign in with it": "Se connecter avec ce mot de passe",
  "site/src/words.Say.set_password: Set password": "Enregistrer le mot de passe",
  "site/src/words.Say.get_new_link: Get a new link": "Demander un nouveau lien",
  "site/src/words.Say.first_page: Go to the first page": "Aller à la première page",
  "deps/extra/data_table/data_table.Say.table_sort: Sort by": "Trier par",
  "deps/extra/data_table/data_table.Say.table_ascending: {column}, ascending": "{column}, ordre croissant",
  "deps/extra/data_table/data_table.Say.table_descending: {column}, descending": "{column}, ordre décroissant",
  "text: Bed": "Lit",
  "text: Bedding set": "Linge de lit",
  "text: Dining table": "Table à manger",
  "text: Chair": "Chaise",
  "text: Sofa": "Canapé",
  "text: Lamp": "Lampe",
  "text: Pots and pans": "Casseroles et poêles",
  "text: Dishes and cutlery": "Vaisselle et couverts",
  "text: Towel": "Serviette",
  "text: Cleaning supplies": "Produits de nettoyage",
  "text: First groceries": "Premières courses",
  "text: Winter coat": "Manteau d’hiver",
  "text: School bag": "Sac d’école",
  "text: Phone": "Téléphone",
  "text: This is required.": "Ce champ est obligatoire.",
  "text: Choose one of the options.": "Choisissez une des options.",
  "text: Keep this to 500 characters.": "Écrivez au plus 500 caractères.",
  "text: Dismiss": "Fermer",
  "text: Something went wrong.": "Une erreur s’est produite.",
  "text: There's nothing at this address.": "Il n’y a rien à cette adresse.",
  "text: That isn't one of your sheets.": "Cette fiche n’est pas la vôtre.",
  "text: The server can't be reached. Please try again.": "Le serveur ne répond pas. Réessayez.",
  "text: That wasn't saved, because the server can't be reached. Please try again.": "Rien n’a été enregistré, car le serveur ne répond pas. Réessayez.",
  "text: Waiting for the server. Please keep this page open.": "En attente du serveur. Gardez cette page ouverte.",
  "text: That didn't go through, because this has changed since you saw it. Please check it and try again.": "Rien n’a été enregistré, car ceci a changé depuis que vous l’avez vu. Vérifiez et réessayez.",
  "text: This line has been withdrawn.": "Cette ligne a été retirée.",
  "text: This line has been moved to another sheet.": "Cette ligne a été déplacée vers une autre fiche.",
  "text: This line has already been accepted.": "Cette ligne a déjà été acceptée.",
  "text: Your family has already confirmed this.": "Votre famille a déjà confirmé ceci.",
  "text: That's too many changes in a row, so someone else has to answer first.": "Cela fait trop de changements à la suite. Une autre personne doit d’abord répondre.",
  "text: Those details don't match an account.": "Ces informations ne correspondent à aucun compte.",
  "text: This link has been used or has expired.": "Ce lien a déjà servi ou a expiré.",
  "text: That isn't your current password.": "Ce n’est pas votre mot de passe actuel.",
  "text: That password is too common.": "Ce mot de passe est trop courant.",
  "text: The password is too short. It needs at least {count} characters.": "Le mot de passe est trop court. Il faut au moins {count} caractères.",
  "document: Settling-In Money": "Settling-In Money"
}
