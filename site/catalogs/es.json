{
  "site/src/words.Say.household: {adults, plural, one {# adult} other {# adults}}{children, plural, =0 {} one {, # child} other {, # children}}": "{adults, plural, one {# adulto} other {# adultos}}{children, plural, =0 {} one {, # niño} other {, # niños}}",
  "site/src/words.Say.arrival: Arrival: <bdi>{date}</bdi>": "Llegada: <bdi>{date}</bdi>",
  "site/src/words.Say.caseworker: Caseworker: <bdi>{name}</bdi>": "Trabajador social: <bdi>{name}</bdi>",
  "site/src/words.Say.who_can_confirm: Who can confirm": "Quién puede confirmar",
  "site/src/words.Say.only_the_family: Only the family can say what has reached them. The staff cannot do it for them.": "Solo la familia puede decir qué ha recibido. El personal no puede hacerlo en su lugar.",
  "site/src/words.Say.invited: Invited": "Invitación enviada",
  "site/src/words.Say.allowance: Allowance": "Asignación",
  "site/src/words.Say.allowance_hint: A fixed amount that belongs to the family.": "Una cantidad fija que pertenece a la familia.",
  "site/src/words.Say.spent: Spent": "Gastado",
  "site/src/words.Say.spent_hint: Purchases that were confirmed and accepted. Donations cost nothing.": "Compras confirmadas y aceptadas. Las donaciones no cuestan nada.",
  "site/src/words.Say.handed_over: Already handed over": "Ya entregado",
  "site/src/words.Say.handed_over_hint: Money that the family has received.": "Dinero que la familia ha recibido.",
  "site/src/words.Say.being_checked: Being checked": "En revisión",
  "site/src/words.Say.being_checked_hint: Set aside until the family confirms it and a supervisor accepts it.": "Apartado hasta que la familia lo confirme y un supervisor lo acepte.",
  "site/src/words.Say.remaining: What remains": "Lo que queda",
  "site/src/words.Say.held_back: Held back": "Reservado",
  "site/src/words.Say.held_back_hint: To buy the essentials that are still missing.": "Para comprar las cosas básicas que todavía faltan.",
  "site/src/words.Say.capped_hint: The missing essentials cost <bdi>{cost}</bdi>, so all that remains is held back.": "Las cosas básicas que faltan cuestan <bdi>{cost}</bdi>, así que se reserva todo lo que queda.",
  "site/src/words.Say.kept_for_bills: Kept for bills": "Guardado para facturas",
  "site/src/words.Say.kept_hint: To pay what is still unpaid on the bills.": "Para pagar lo que todavía se debe de las facturas.",
  "site/src/words.Say.kept_capped_hint: The bills need <bdi>{unpaid}</bdi>, so all that remains after the essentials is kept.": "Las facturas necesitan <bdi>{unpaid}</bdi>, así que se guarda todo lo que queda después de las cosas básicas.",
  "site/src/words.Say.free: Free to hand over": "Libre para entregar",
  "site/src/words.Say.of_allowance: from an allowance of <bdi>{allowance}</bdi>": "de una asignación de <bdi>{allowance}</bdi>",
  "site/src/words.Say.how_it_adds_up: How it adds up": "Cómo se calcula",
  "site/src/words.Say.still_missing: Still missing": "Todavía falta",
  "site/src/words.Say.nothing_missing: Every essential has arrived.": "Han llegado todas las cosas básicas.",
  "site/src/words.Say.have_arrived: Arrived": "Ya llegó",
  "site/src/words.Say.count_of: {count} of {needed} received": "Recibido: {count} de {needed}",
  "site/src/words.Say.unconfirmed: Not confirmed yet: {count}": "Sin confirmar: {count}",
  "site/src/words.Say.bills: Bills": "Facturas",
  "site/src/words.Say.short_by: The bills are short by <bdi>{amount}</bdi>.": "Faltan <bdi>{amount}</bdi> para pagar las facturas.",
  "site/src/words.Say.due_on: Due date: <bdi>{date}</bdi>": "Fecha de pago: <bdi>{date}</bdi>",
  "site/src/words.Say.unpaid: Unpaid: <bdi>{amount}</bdi>": "Sin pagar: <bdi>{amount}</bdi>",
  "site/src/words.Say.payment_of: Payment of <bdi>{amount}</bdi>": "Pago de <bdi>{amount}</bdi>",
  "site/src/words.Say.added_by: Added by <bdi>{name}</bdi>": "Añadida por <bdi>{name}</bdi>",
  "site/src/words.Say.cancelled_by: Cancelled by <bdi>{name}</bdi>": "Anulada por <bdi>{name}</bdi>",
  "site/src/words.Say.bill_cancelled: Cancelled": "Anulada",
  "site/src/words.Say.bill_questioned: Questioned": "Con una duda",
  "site/src/words.Say.bill_overdue: Overdue": "Vencida",
  "site/src/words.Say.bill_due: Due": "Por pagar",
  "site/src/words.Say.bill_paid: Paid": "Pagada",
  "site/src/words.Say.for_you: For you": "Para usted",
  "site/src/words.Say.essentials: Essentials": "Cosas básicas",
  "site/src/words.Say.all_lines: All lines": "Todo",
  "site/src/words.Say.nothing_for_you: Nothing is waiting for you.": "No tiene nada pendiente.",
  "site/src/words.Say.no_lines: Nothing has been entered yet.": "Todavía no se ha anotado nada.",
  "site/src/words.Say.money_handed_over: Money handed over": "Dinero entregado",
  "site/src/words.Say.donated: Donated": "Donado",
  "site/src/words.Say.cash: Cash": "Efectivo",
  "site/src/words.Say.bank_check: Check": "Cheque",
  "site/src/words.Say.card: Prepaid card": "Tarjeta prepagada",
  "site/src/words.Say.transfer: Bank transfer": "Transferencia bancaria",
  "site/src/words.Say.counts_toward: On the list: <bdi>{name}</bdi>, <bdi>{price}</bdi> each": "En la lista: <bdi>{name}</bdi>, <bdi>{price}</bdi> por unidad",
  "site/src/words.Say.toward_bill: For the bill: <bdi>{name}</bdi>, due <bdi>{date}</bdi>": "Para la factura: <bdi>{name}</bdi>, con fecha de pago <bdi>{date}</bdi>",
  "site/src/words.Say.uses_essentials_money: This uses <bdi>{amount}</bdi> of the money for essentials.": "Esto usa <bdi>{amount}</bdi> del dinero para las cosas básicas.",
  "site/src/words.Say.uses_bills_money: This uses <bdi>{amount}</bdi> of the money for bills.": "Esto usa <bdi>{amount}</bdi> del dinero para las facturas.",
  "site/src/words.Say.see_receipt: See the receipt": "Ver el recibo",
  "site/src/words.Say.must_wait: That is too many changes in a row. Someone else has to answer first.": "Son demasiados cambios seguidos. Otra persona tiene que responder primero.",
  "site/src/words.Say.is_waiting: Waiting for the family": "Esperando a la familia",
  "site/src/words.Say.is_questioned: Questioned by the family": "La familia tiene una duda",
  "site/src/words.Say.is_confirmed: Confirmed by the family": "Confirmado por la familia",
  "site/src/words.Say.is_returned: Returned to the caseworker": "Devuelto al trabajador social",
  "site/src/words.Say.is_accepted: Accepted": "Aceptado",
  "site/src/words.Say.is_withdrawn: Withdrawn": "Retirado",
  "site/src/words.Say.is_moved: Moved to another sheet": "Pasado a otra hoja",
  "site/src/words.Say.did_these_reach_you: Did these reach you?": "¿Recibieron estas cosas?",
  "site/src/words.Say.say_yes_only: Say yes only to what you really received.": "Digan que sí solo a lo que de verdad recibieron.",
  "site/src/words.Say.were_these_paid: Were these paid?": "¿Se hicieron estos pagos?",
  "site/src/words.Say.say_yes_if_paid: Say yes only to what was really paid.": "Digan que sí solo a lo que de verdad se pagó.",
  "site/src/words.Say.reached_and_paid: Did these reach you, and were the bills paid?": "¿Recibieron estas cosas y se pagaron las facturas?",
  "site/src/words.Say.say_yes_to_either: Say yes only to what you really received, or to what was really paid.": "Digan que sí solo a lo que de verdad recibieron o a lo que de verdad se pagó.",
  "site/src/words.Say.we_got_it: Yes, we got it": "Sí, lo recibimos",
  "site/src/words.Say.it_was_paid: Yes, it was paid": "Sí, se pagó",
  "site/src/words.Say.something_wrong: Something is wrong": "Algo no está bien",
  "site/src/words.Say.what_is_wrong: What is wrong?": "¿Qué no está bien?",
  "site/src/words.Say.tell_us_more: Tell us more if you wish, in any language": "Cuéntenos más si quiere, en cualquier idioma",
  "site/src/words.Say.asking_is_safe: It is always OK to ask. Your caseworker and their supervisor can read your question.": "Siempre está bien preguntar. Su trabajador social y el supervisor pueden leer su pregunta.",
  "site/src/words.Say.send_question: Send the question": "Enviar la pregunta",
  "site/src/words.Say.cancel: Cancel": "Cancelar",
  "site/src/words.Say.history: History": "Historial",
  "site/src/words.Say.entered_by: Entered by <bdi>{name}</bdi>": "Anotado por <bdi>{name}</bdi>",
  "site/src/words.Say.corrected_by: Corrected by <bdi>{name}</bdi>": "Corregido por <bdi>{name}</bdi>",
  "site/src/words.Say.receipt_from: Receipt added by <bdi>{name}</bdi>": "Recibo añadido por <bdi>{name}</bdi>",
  "site/src/words.Say.reply_from: Reply from <bdi>{name}</bdi>": "Respuesta de <bdi>{name}</bdi>",
  "site/src/words.Say.withdrawn_by: Withdrawn by <bdi>{name}</bdi>": "Retirado por <bdi>{name}</bdi>",
  "site/src/words.Say.moved_out_by: Moved to another family's sheet by <bdi>{name}</bdi>": "Pasado a la hoja de otra familia por <bdi>{name}</bdi>",
  "site/src/words.Say.moved_in_by: Moved here from another family's sheet by <bdi>{name}</bdi>": "Pasado aquí desde la hoja de otra familia por <bdi>{name}</bdi>",
  "site/src/words.Say.confirmed_by: Confirmed by <bdi>{name}</bdi>": "Confirmado por <bdi>{name}</bdi>",
  "site/src/words.Say.questioned_by: Question from <bdi>{name}</bdi>": "Pregunta de <bdi>{name}</bdi>",
  "site/src/words.Say.accepted_by: Accepted by <bdi>{name}</bdi>": "Aceptado por <bdi>{name}</bdi>",
  "site/src/words.Say.returned_by: Returned by <bdi>{name}</bdi>": "Devuelto por <bdi>{name}</bdi>",
  "site/src/words.Say.not_received: We did not get this.": "No recibimos esto.",
  "site/src/words.Say.wrong_number: We got a different number or amount.": "Recibimos una cantidad diferente.",
  "site/src/words.Say.damaged: It is broken or we cannot use it.": "Está roto o no podemos usarlo.",
  "site/src/words.Say.wrong_price: The price looks wrong.": "El precio parece incorrecto.",
  "site/src/words.Say.not_paid: This was not paid.": "Esto no se pagó.",
  "site/src/words.Say.wrong_amount: The amount looks wrong.": "El importe parece incorrecto.",
  "site/src/words.Say.other_concern: We have another question.": "Tenemos otra pregunta.",
  "site/src/words.Say.statement: Statement": "Estado de cuenta",
  "site/src/words.Say.print: Print": "Imprimir",
  "site/src/words.Say.back: Back": "Volver",
  "site/src/words.Say.item: Item": "Artículo",
  "site/src/words.Say.date: Date": "Fecha",
  "site/src/words.Say.status: Status": "Estado",
  "site/src/words.Say.amount: Amount": "Importe",
  "site/src/words.Say.welcome: Welcome": "Bienvenidos",
  "site/src/words.Say.tagline: See what has arrived, what is still missing, and what money is yours.": "Vea qué ha llegado, qué falta todavía y cuánto dinero es suyo.",
  "site/src/words.Say.email: Email": "Correo electrónico",
  "site/src/words.Say.password: Password": "Contraseña",
  "site/src/words.Say.sign_in: Sign in": "Iniciar sesión",
  "site/src/words.Say.forgot_password: Forgot your password?": "¿Olvidó su contraseña?",
  "site/src/words.Say.sign_in_again: Sign in again": "Inicie sesión de nuevo",
  "site/src/words.Say.session_ended: Your session has ended.": "Su sesión ha terminado.",
  "site/src/words.Say.start_again: Start again": "Empezar de nuevo",
  "site/src/words.Say.your_account: Your account": "Su cuenta",
  "site/src/words.Say.change_password: Change password": "Cambiar la contraseña",
  "site/src/words.Say.sign_out: Sign out": "Cerrar sesión",
  "site/src/words.Say.current_password: Current password": "Contraseña actual",
  "site/src/words.Say.new_password: New password": "Contraseña nueva",
  "site/src/words.Say.password_changed: Your password has been changed.": "Su contraseña se ha cambiado.",
  "site/src/words.Say.send_link: Send a link": "Enviar un enlace",
  "site/src/words.Say.link_sent: If that address has an account, a link is on its way. We send at most one every ten minutes. If your invitation has expired, ask to be invited again.": "Si esa dirección tiene una cuenta, le llegará un enlace. Enviamos como máximo uno cada diez minutos. Si su invitación ha vencido, pida otra.",
  "site/src/words.Say.choose_password: Choose a password": "Elija una contraseña",
  "site/src/words.Say.password_set: Your password has been set.": "Su contraseña se ha guardado.",
  "site/src/words.Say.sign_in_with_it: Sign in with it": "Iniciar sesión con ella",
  "site/src/words.Say.set_password: Set password": "Guardar la contraseña",
  "site/src/words.Say.get_new_link: Get a new link": "Pedir un enlace nuevo",
  "site/src/words.Say.first_page: Go to the first page": "Ir a la primera página",
  "deps/extra/data_table/data_table.Say.table_sort: Sort by": "Ordenar por",
  "deps/extra/data_table/data_table.Say.table_ascending: {column}, ascending": "{column}, ascendente",
  "deps/extra/data_table/data_table.Say.table_descending: {column}, descending": "{column}, descendente",
  "text: Bed": "Cama",
  "text: Bedding set": "Ropa de cama",
  "text: Dining table": "Mesa de comedor",
  "text: Chair": "Silla",
  "text: Sofa": "Sofá",
  "text: Lamp": "Lámpara",
  "text: Pots and pans": "Ollas y sartenes",
  "text: Dishes and cutlery": "Platos y cubiertos",
  "text: Towel": "Toalla",
  "text: Cleaning supplies": "Productos de limpieza",
  "text: First groceries": "Primeros alimentos",
  "text: Winter coat": "Abrigo de invierno",
  "text: School bag": "Mochila escolar",
  "text: Phone": "Teléfono",
  "text: This is required.": "Este dato es obligatorio.",
  "text: Choose one of the options.": "Elija una de las opciones.",
  "text: Keep this to 500 characters.": "Escriba como máximo 500 caracteres.",
  "text: Dismiss": "Cerrar",
  "text: Something went wrong.": "Algo salió mal.",
  "text: There's nothing at this address.": "No hay nada en esta dirección.",
  "text: That isn't one of your sheets.": "Esa hoja no es suya.",
  "text: The server can't be reached. Please try again.": "No hay conexión con el servidor. Inténtelo de nuevo.",
  "text: That wasn't saved, because the server can't be reached. Please try again.": "No se guardó porque no hay conexión con el servidor. Inténtelo de nuevo.",
  "text: Waiting for the server. Please keep this page open.": "Esperando al servidor. No cierre esta página.",
  "text: That didn't go through, because this has changed since you saw it. Please check it and try again.": "No se guardó porque esto ha cambiado desde que lo vio. Revíselo e inténtelo de nuevo.",
  "text: This line has been withdrawn.": "Esta línea ha sido retirada.",
  "text: This line has been moved to another sheet.": "Esta línea se pasó a otra hoja.",
  "text: This line has already been accepted.": "Esta línea ya fue aceptada.",
  "text: Your family has already confirmed this.": "Su familia ya confirmó esto.",
  "text: That's too many changes in a row, so someone else has to answer first.": "Son demasiados cambios seguidos. Otra persona tiene que responder primero.",
  "text: Those details don't match an account.": "Esos datos no corresponden a ninguna cuenta.",
  "text: This link has been used or has expired.": "Este enlace ya se usó o ha vencido.",
  "text: That isn't your current password.": "Esa no es su contraseña actual.",
  "text: That password is too common.": "Esa contraseña es demasiado común.",
  "text: The password is too short. It needs at least {count} characters.": "La contraseña es demasiado corta. Necesita al menos {count} caracteres.",
  "document: Settling-In Money": "Settling-In Money"
}
