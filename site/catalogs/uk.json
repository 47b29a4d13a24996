{
  "site/src/words.Say.household: {adults, plural, one {# adult} other {# adults}}{children, plural, =0 {} one {, # child} other {, # children}}": "Дорослих: {adults}, дітей: {children}",
  "site/src/words.Say.arrival: Arrival: <bdi>{date}</bdi>": "Прибуття: <bdi>{date}</bdi>",
  "site/src/words.Say.caseworker: Caseworker: <bdi>{name}</bdi>": "Соціальний працівник: <bdi>{name}</bdi>",
  "site/src/words.Say.who_can_confirm: Who can confirm": "Хто може підтверджувати",
  "site/src/words.Say.only_the_family: Only the family can say what has reached them. The staff cannot do it for them.": "Лише родина може сказати, що вона отримала. Працівники не можуть зробити це за неї.",
  "site/src/words.Say.invited: Invited": "Запрошено",
  "site/src/words.Say.allowance: Allowance": "Виділена сума",
  "site/src/words.Say.allowance_hint: A fixed amount that belongs to the family.": "Фіксована сума, що належить родині.",
  "site/src/words.Say.spent: Spent": "Витрачено",
  "site/src/words.Say.spent_hint: Purchases that were confirmed and accepted. Donations cost nothing.": "Підтверджені та прийняті покупки. Пожертви нічого не коштують.",
  "site/src/words.Say.handed_over: Already handed over": "Уже видано",
  "site/src/words.Say.handed_over_hint: Money that the family has received.": "Гроші, які родина отримала.",
  "site/src/words.Say.being_checked: Being checked": "На перевірці",
  "site/src/words.Say.being_checked_hint: Set aside until the family confirms it and a supervisor accepts it.": "Відкладено, доки родина не підтвердить, а керівник не прийме.",
  "site/src/words.Say.remaining: What remains": "Залишок",
  "site/src/words.Say.held_back: Held back": "Зарезервовано",
  "site/src/words.Say.held_back_hint: To buy the essentials that are still missing.": "На необхідні речі, яких ще бракує.",
  "site/src/words.Say.capped_hint: The missing essentials cost <bdi>{cost}</bdi>, so all that remains is held back.": "Речі, яких бракує, коштують <bdi>{cost}</bdi>, тому весь залишок зарезервовано.",
  "site/src/words.Say.kept_for_bills: Kept for bills": "Відкладено на рахунки",
  "site/src/words.Say.kept_hint: To pay what is still unpaid on the bills.": "Щоб сплатити те, що ще не сплачено за рахунками.",
  "site/src/words.Say.kept_capped_hint: The bills need <bdi>{unpaid}</bdi>, so all that remains after the essentials is kept.": "На рахунки потрібно <bdi>{unpaid}</bdi>, тому відкладено все, що лишається після необхідних речей.",
  "site/src/words.Say.free: Free to hand over": "Можна видати",
  "site/src/words.Say.of_allowance: from an allowance of <bdi>{allowance}</bdi>": "із виділеної суми <bdi>{allowance}</bdi>",
  "site/src/words.Say.how_it_adds_up: How it adds up": "Як це пораховано",
  "site/src/words.Say.still_missing: Still missing": "Ще бракує",
  "site/src/words.Say.nothing_missing: Every essential has arrived.": "Усі необхідні речі отримано.",
  "site/src/words.Say.have_arrived: Arrived": "Отримано",
  "site/src/words.Say.count_of: {count} of {needed} received": "Отримано {count} з {needed}",
  "site/src/words.Say.unconfirmed: Not confirmed yet: {count}": "Ще не підтверджено: {count}",
  "site/src/words.Say.bills: Bills": "Рахунки",
  "site/src/words.Say.short_by: The bills are short by <bdi>{amount}</bdi>.": "На оплату рахунків бракує <bdi>{amount}</bdi>.",
  "site/src/words.Say.due_on: Due date: <bdi>{date}</bdi>": "Термін оплати: <bdi>{date}</bdi>",
  "site/src/words.Say.unpaid: Unpaid: <bdi>{amount}</bdi>": "Не сплачено: <bdi>{amount}</bdi>",
  "site/src/words.Say.payment_of: Payment of <bdi>{amount}</bdi>": "Платіж на <bdi>{amount}</bdi>",
  "site/src/words.Say.added_by: Added by <bdi>{name}</bdi>": "Додано: <bdi>{name}</bdi>",
  "site/src/words.Say.cancelled_by: Cancelled by <bdi>{name}</bdi>": "Скасовано: <bdi>{name}</bdi>",
  "site/src/words.Say.bill_cancelled: Cancelled": "Скасовано",
  "site/src/words.Say.bill_questioned: Questioned": "Є запитання",
  "site/src/words.Say.bill_overdue: Overdue": "Прострочено",
  "site/src/words.Say.bill_due: Due": "До сплати",
  "site/src/words.Say.bill_paid: Paid": "Сплачено",
  "site/src/words.Say.for_you: For you": "Для вас",
  "site/src/words.Say.essentials: Essentials": "Необхідне",
  "site/src/words.Say.all_lines: All lines": "Усі записи",
  "site/src/words.Say.nothing_for_you: Nothing is waiting for you.": "На вас нічого не чекає.",
  "site/src/words.Say.no_lines: Nothing has been entered yet.": "Ще нічого не внесено.",
  "site/src/words.Say.money_handed_over: Money handed over": "Видані гроші",
  "site/src/words.Say.donated: Donated": "Пожертва",
  "site/src/words.Say.cash: Cash": "Готівка",
  "site/src/words.Say.bank_check: Check": "Банківський чек",
  "site/src/words.Say.card: Prepaid card": "Передплачена картка",
  "site/src/words.Say.transfer: Bank transfer": "Банківський переказ",
  "site/src/words.Say.counts_toward: On the list: <bdi>{name}</bdi>, <bdi>{price}</bdi> each": "У списку: <bdi>{name}</bdi>, <bdi>{price}</bdi> за одиницю",
  "site/src/words.Say.toward_bill: For the bill: <bdi>{name}</bdi>, due <bdi>{date}</bdi>": "За рахунком: <bdi>{name}</bdi>, термін оплати <bdi>{date}</bdi>",
  "site/src/words.Say.uses_essentials_money: This uses <bdi>{amount}</bdi> of the money for essentials.": "На це йде <bdi>{amount}</bdi> із грошей на необхідні речі.",
  "site/src/words.Say.uses_bills_money: This uses <bdi>{amount}</bdi> of the money for bills.": "На це йде <bdi>{amount}</bdi> із грошей на оплату рахунків.",
  "site/src/words.Say.see_receipt: See the receipt": "Переглянути квитанцію",
  "site/src/words.Say.must_wait: That is too many changes in a row. Someone else has to answer first.": "Забагато змін поспіль. Спочатку має відповісти хтось інший.",
  "site/src/words.Say.is_waiting: Waiting for the family": "Чекає на родину",
  "site/src/words.Say.is_questioned: Questioned by the family": "У родини є запитання",
  "site/src/words.Say.is_confirmed: Confirmed by the family": "Підтверджено родиною",
  "site/src/words.Say.is_returned: Returned to the caseworker": "Повернуто працівнику",
  "site/src/words.Say.is_accepted: Accepted": "Прийнято",
  "site/src/words.Say.is_withdrawn: Withdrawn": "Відкликано",
  "site/src/words.Say.is_moved: Moved to another sheet": "Перенесено до іншої відомості",
  "site/src/words.Say.did_these_reach_you: Did these reach you?": "Ви це отримали?",
  "site/src/words.Say.say_yes_only: Say yes only to what you really received.": "Кажіть «так» лише про те, що справді отримали.",
  "site/src/words.Say.were_these_paid: Were these paid?": "Чи це сплачено?",
  "site/src/words.Say.say_yes_if_paid: Say yes only to what was really paid.": "Кажіть «так» лише про те, що справді сплачено.",
  "site/src/words.Say.reached_and_paid: Did these reach you, and were the bills paid?": "Ви це отримали, і чи сплачено рахунки?",
  "site/src/words.Say.say_yes_to_either: Say yes only to what you really received, or to what was really paid.": "Кажіть «так» лише про те, що справді отримали або що справді сплачено.",
  "site/src/words.Say.we_got_it: Yes, we got it": "Так, отримали",
  "site/src/words.Say.it_was_paid: Yes, it was paid": "Так, це сплачено",
  "site/src/words.Say.something_wrong: Something is wrong": "Щось не так",
  "site/src/words.Say.what_is_wrong: What is wrong?": "Що не так?",
  "site/src/words.Say.tell_us_more: Tell us more if you wish, in any language": "За бажанням розкажіть більше, будь-якою мовою",
  "site/src/words.Say.asking_is_safe: It is always OK to ask. Your caseworker and their supervisor can read your question.": "Запитувати можна завжди. Ваш соціальний працівник і його керівник можуть прочитати ваше запитання.",
  "site/src/words.Say.send_question: Send the question": "Надіслати запитання",
  "site/src/words.Say.cancel: Cancel": "Скасувати",
  "site/src/words.Say.history: History": "Історія",
  "site/src/words.Say.entered_by: Entered by <bdi>{name}</bdi>": "Внесено: <bdi>{name}</bdi>",
  "site/src/words.Say.corrected_by: Corrected by <bdi>{name}</bdi>": "Виправлено: <bdi>{name}</bdi>",
  "site/src/words.Say.receipt_from: Receipt added by <bdi>{name}</bdi>": "Квитанцію додано: <bdi>{name}</bdi>",
  "site/src/words.Say.reply_from: Reply from <bdi>{name}</bdi>": "Відповідь: <bdi>{name}</bdi>",
  "site/src/words.Say.withdrawn_by: Withdrawn by <bdi>{name}</bdi>": "Відкликано: <bdi>{name}</bdi>",
  "site/src/words.Say.moved_out_by: Moved to another family's sheet by <bdi>{name}</bdi>": "Перенесено до відомості іншої родини: <bdi>{name}</bdi>",
  "site/src/words.Say.moved_in_by: Moved here from another family's sheet by <bdi>{name}</bdi>": "Перенесено сюди з відомості іншої родини: <bdi>{name}</bdi>",
  "site/src/words.Say.confirmed_by: Confirmed by <bdi>{name}</bdi>": "Підтверджено: <bdi>{name}</bdi>",
  "site/src/words.Say.questioned_by: Question from <bdi>{name}</bdi>": "Запитання: <bdi>{name}</bdi>",
  "site/src/words.Say.accepted_by: Accepted by <bdi>{name}</bdi>": "Прийнято: <bdi>{name}</bdi>",
  "site/src/words.Say.returned_by: Returned by <bdi>{name}</bdi>": "Повернуто: <bdi>{name}</bdi>",
  "site/src/words.Say.not_received: We did not get this.": "Ми цього не отримали.",
  "site/src/words.Say.wrong_number: We got a different number or amount.": "Ми отримали іншу кількість або суму.",
  "site/src/words.Say.damaged: It is broken or we cannot use it.": "Це зламане, або ми не можемо цим користуватися.",
  "site/src/words.Say.wrong_price: The price looks wrong.": "Ціна здається неправильною.",
  "site/src/words.Say.not_paid: This was not paid.": "Це не сплачено.",
  "site/src/words.Say.wrong_amount: The amount looks wrong.": "Сума здається неправильною.",
  "site/src/words.Say.other_concern: We have another question.": "У нас інше запитання.",
  "site/src/words.Say.statement: Statement": "Виписка",
  "site/src/words.Say.print: Print": "Друкувати",
  "site/src/words.Say.back: Back": "Назад",
  "site/src/words.Say.item: Item": "Назва",
  "site/src/words.Say.date: Date": "Дата",
  "site/src/words.Say.status: Status": "Стан",
  "site/src/words.Say.amount: Amount": "Сума",
  "site/src/words.Say.welcome: Welcome": "Ласкаво просимо",
  "site/src/words.Say.tagline: See what has arrived, what is still missing, and what money is yours.": "Дізнайтеся, що вже надійшло, чого ще бракує і скільки грошей належить вам.",
  "site/src/words.Say.email: Email": "Електронна пошта",
  "site/src/words.Say.password: Password": "Пароль",
  "site/src/words.Say.sign_in: Sign in": "Увійти",
  "site/src/words.Say.forgot_password: Forgot your password?": "Забули пароль?",
  "site/src/words.Say.sign_in_again: Sign in again": "Увійдіть знову",
  "site/src/words.Say.session_ended: Your session has ended.": "Ваш сеанс завершився.",
  "site/src/words.Say.start_again: Start again": "Почати знову",
  "site/src/words.Say.your_account: Your account": "Ваш обліковий запис",
  "site/src/words.Say.change_password: Change password": "Змінити пароль",
  "site/src/words.Say.sign_out: Sign out": "Вийти",
  "site/src/words.Say.current_password: Current password": "Поточний пароль",
  "site/src/words.Say.new_password: New password": "Новий пароль",
  "site/src/words.Say.password_changed: Your password has been changed.": "Ваш пароль змінено.",
  "site/src/words.Say.send_link: Send a link": "Надіслати посилання",
  "site/src/words.Say.link_sent: If that address has an account, a link is on its way. We send at most one every ten minutes. If your invitation has expired, ask to be invited again.": "Якщо для цієї адреси є обліковий запис, посилання скоро надійде. Ми надсилаємо не більше одного за десять хвилин. Якщо термін дії запрошення минув, попросіть нове.",
  "site/src/words.Say.choose_password: Choose a password": "Виберіть пароль",
  "site/src/words.Say.password_set: Your password has been set.": "Ваш пароль збережено.",
  "site/src/words.Say.sign_in_with_it: Sign in with it": "Увійти з ним",
  "site/src/words.Say.set_password: Set password": "Зберегти пароль",
  "site/src/words.Say.get_new_link: Get a new link": "Отримати нове посилання",
  "site/src/words.Say.first_page: Go to the first page": "Перейти на першу сторінку",
  "deps/extra/data_table/data_table.Say.table_sort: Sort by": "Сортувати за",
  "deps/extra/data_table/data_table.Say.table_ascending: {column}, ascending": "{column}, за зростанням",
  "deps/extra/data_table/data_table.Say.table_descending: {column}, descending": "{column}, за спаданням",
  "text: Bed": "Ліжко",
  "text: Bedding set": "Постільний комплект",
  "text: Dining table": "Обідній стіл",
  "text: Chair": "Стілець",
  "text: Sofa": "Диван",
  "text: Lamp": "Лампа",
  "text: Pots and pans": "Каструлі та сковорідки",
  "text: Dishes and cutlery": "Посуд і столові прибори",
  "text: Towel": "Рушник",
  "text: Cleaning supplies": "Засоби для прибирання",
  "text: First groceries": "Перші продукти",
  "text: Winter coat": "Зимова куртка",
  "text: School bag": "Шкільний рюкзак",
  "text: Phone": "Телефон",
  "text: This is required.": "Це поле обов’язкове.",
  "text: Choose one of the options.": "Виберіть один із варіантів.",
  "text: Keep this to 500 characters.": "Не більше 500 символів.",
  "text: Dismiss": "Закрити",
  "text: Something went wrong.": "Щось пішло не так.",
  "text: There's nothing at this address.": "За цією адресою нічого немає.",
  "text: That isn't one of your sheets.": "Це не ваша відомість.",
  "text: The server can't be reached. Please try again.": "Немає зв’язку із сервером. Спробуйте ще раз.",
  "text: That wasn't saved, because the server can't be reached. Please try again.": "Не збережено, бо немає зв’язку із сервером. Спробуйте ще раз.",
  "text: Waiting for the server. Please keep this page open.": "Чекаємо на сервер. Не закривайте цю сторінку.",
  "text: That didn't go through, because this has changed since you saw it. Please check it and try again.": "Не збережено, бо запис змінився відтоді, як ви його бачили. Перевірте його і спробуйте ще раз.",
  "text: This line has been withdrawn.": "Цей запис відкликано.",
  "text: This line has been moved to another sheet.": "Цей запис перенесено до іншої відомості.",
  "text: This line has already been accepted.": "Цей запис уже прийнято.",
  "text: Your family has already confirmed this.": "Ваша родина вже підтвердила це.",
  "text: That's too many changes in a row, so someone else has to answer first.": "Забагато змін поспіль. Спочатку має відповісти хтось інший.",
  "text: Those details don't match an account.": "Ці дані не відповідають жодному обліковому запису.",
  "text: This link has been used or has expired.": "Це посилання вже використано, або термін його дії минув.",
  "text: That isn't your current password.": "Це не ваш поточний пароль.",
  "text: That password is too common.": "Цей пароль надто поширений.",
  "text: The password is too short. It needs at least {count} characters.": "Пароль закороткий. Мінімальна кількість символів: {count}.",
  "document: Settling-In Money": "Settling-In Money"
}
