{
  "site/src/words.Say.household: {adults, plural, one {# adult} other {# adults}}{children, plural, =0 {} one {, # child} other {, # children}}": "البالغون: {adults}، الأطفال: {children}",
  "site/src/words.Say.arrival: Arrival: <bdi>{date}</bdi>": "الوصول: <bdi>{date}</bdi>",
  "site/src/words.Say.caseworker: Caseworker: <bdi>{name}</bdi>": "مسؤول الحالة: <bdi>{name}</bdi>",
  "site/src/words.Say.who_can_confirm: Who can confirm": "من يمكنه التأكيد",
  "site/src/words.Say.only_the_family: Only the family can say what has reached them. The staff cannot do it for them.": "الأسرة وحدها تؤكد ما وصلها. لا يستطيع الموظفون فعل ذلك نيابة عنها.",
  "site/src/words.Say.invited: Invited": "تمت الدعوة",
  "site/src/words.Say.allowance: Allowance": "المبلغ المخصص",
  "site/src/words.Say.allowance_hint: A fixed amount that belongs to the family.": "مبلغ ثابت هو ملك للأسرة.",
  "site/src/words.Say.spent: Spent": "تم إنفاقه",
  "site/src/words.Say.spent_hint: Purchases that were confirmed and accepted. Donations cost nothing.": "مشتريات تم تأكيدها وقبولها. التبرعات لا تكلف شيئًا.",
  "site/src/words.Say.handed_over: Already handed over": "تم تسليمه",
  "site/src/words.Say.handed_over_hint: Money that the family has received.": "المال الذي استلمته الأسرة.",
  "site/src/words.Say.being_checked: Being checked": "قيد المراجعة",
  "site/src/words.Say.being_checked_hint: Set aside until the family confirms it and a supervisor accepts it.": "يوضع جانبًا حتى تؤكده الأسرة ويقبله المشرف.",
  "site/src/words.Say.remaining: What remains": "المتبقي",
  "site/src/words.Say.held_back: Held back": "المحجوز",
  "site/src/words.Say.held_back_hint: To buy the essentials that are still missing.": "لشراء الأساسيات التي ما زالت ناقصة.",
  "site/src/words.Say.capped_hint: The missing essentials cost <bdi>{cost}</bdi>, so all that remains is held back.": "تكلفة الأساسيات الناقصة <bdi>{cost}</bdi>، لذلك يُحجز كل المبلغ المتبقي.",
  "site/src/words.Say.kept_for_bills: Kept for bills": "محفوظ للفواتير",
  "site/src/words.Say.kept_hint: To pay what is still unpaid on the bills.": "لدفع ما لم يُدفع بعد من الفواتير.",
  "site/src/words.Say.kept_capped_hint: The bills need <bdi>{unpaid}</bdi>, so all that remains after the essentials is kept.": "تحتاج الفواتير إلى <bdi>{unpaid}</bdi>، لذلك يُحفظ كل ما يتبقى بعد الأساسيات.",
  "site/src/words.Say.free: Free to hand over": "متاح للتسليم",
  "site/src/words.Say.of_allowance: from an allowance of <bdi>{allowance}</bdi>": "من مبلغ مخصص قدره <bdi>{allowance}</bdi>",
  "site/src/words.Say.how_it_adds_up: How it adds up": "طريقة الحساب",
  "site/src/words.Say.still_missing: Still missing": "ما زال ناقصًا",
  "site/src/words.Say.nothing_missing: Every essential has arrived.": "وصلت كل الأساسيات.",
  "site/src/words.Say.have_arrived: Arrived": "وصل",
  "site/src/words.Say.count_of: {count} of {needed} received": "تم استلام {count} من {needed}",
  "site/src/words.Say.unconfirmed: Not confirmed yet: {count}": "لم يتم تأكيده بعد: {count}",
  "site/src/words.Say.bills: Bills": "الفواتير",
  "site/src/words.Say.short_by: The bills are short by <bdi>{amount}</bdi>.": "ينقص <bdi>{amount}</bdi> لدفع الفواتير.",
  "site/src/words.Say.due_on: Due date: <bdi>{date}</bdi>": "تاريخ الاستحقاق: <bdi>{date}</bdi>",
  "site/src/words.Say.unpaid: Unpaid: <bdi>{amount}</bdi>": "غير مدفوع: <bdi>{amount}</bdi>",
  "site/src/words.Say.payment_of: Payment of <bdi>{amount}</bdi>": "دفعة بقيمة <bdi>{amount}</bdi>",
  "site/src/words.Say.added_by: Added by <bdi>{name}</bdi>": "إضافة من <bdi>{name}</bdi>",
  "site/src/words.Say.cancelled_by: Cancelled by <bdi>{name}</bdi>": "إلغاء من قِبل <bdi>{name}</bdi>",
  "site/src/words.Say.bill_cancelled: Cancelled": "ملغاة",
  "site/src/words.Say.bill_questioned: Questioned": "عليها سؤال",
  "site/src/words.Say.bill_overdue: Overdue": "متأخرة",
  "site/src/words.Say.bill_due: Due": "مستحقة",
  "site/src/words.Say.bill_paid: Paid": "مدفوعة",
  "site/src/words.Say.for_you: For you": "بانتظاركم",
  "site/src/words.Say.essentials: Essentials": "الأساسيات",
  "site/src/words.Say.all_lines: All lines": "كل البنود",
  "site/src/words.Say.nothing_for_you: Nothing is waiting for you.": "لا يوجد شيء بانتظاركم.",
  "site/src/words.Say.no_lines: Nothing has been entered yet.": "لم يُسجَّل أي شيء بعد.",
  "site/src/words.Say.money_handed_over: Money handed over": "مال تم تسليمه",
  "site/src/words.Say.donated: Donated": "تبرع",
  "site/src/words.Say.cash: Cash": "نقدًا",
  "site/src/words.Say.bank_check: Check": "شيك",
  "site/src/words.Say.card: Prepaid card": "بطاقة مسبقة الدفع",
  "site/src/words.Say.transfer: Bank transfer": "تحويل بنكي",
  "site/src/words.Say.counts_toward: On the list: <bdi>{name}</bdi>, <bdi>{price}</bdi> each": "في القائمة: <bdi>{name}</bdi>، <bdi>{price}</bdi> للقطعة",
  "site/src/words.Say.toward_bill: For the bill: <bdi>{name}</bdi>, due <bdi>{date}</bdi>": "للفاتورة: <bdi>{name}</bdi>، تاريخ الاستحقاق <bdi>{date}</bdi>",
  "site/src/words.Say.uses_essentials_money: This uses <bdi>{amount}</bdi> of the money for essentials.": "هذا يستهلك <bdi>{amount}</bdi> من المال المخصص للأساسيات.",
  "site/src/words.Say.uses_bills_money: This uses <bdi>{amount}</bdi> of the money for bills.": "هذا يستهلك <bdi>{amount}</bdi> من المال المخصص للفواتير.",
  "site/src/words.Say.see_receipt: See the receipt": "عرض الإيصال",
  "site/src/words.Say.must_wait: That is too many changes in a row. Someone else has to answer first.": "هذه تغييرات كثيرة متتالية. يجب أن يرد شخص آخر أولًا.",
  "site/src/words.Say.is_waiting: Waiting for the family": "بانتظار الأسرة",
  "site/src/words.Say.is_questioned: Questioned by the family": "لدى الأسرة سؤال",
  "site/src/words.Say.is_confirmed: Confirmed by the family": "أكدته الأسرة",
  "site/src/words.Say.is_returned: Returned to the caseworker": "أُعيد إلى مسؤول الحالة",
  "site/src/words.Say.is_accepted: Accepted": "مقبول",
  "site/src/words.Say.is_withdrawn: Withdrawn": "مسحوب",
  "site/src/words.Say.is_moved: Moved to another sheet": "نُقل إلى كشف آخر",
  "site/src/words.Say.did_these_reach_you: Did these reach you?": "هل وصلتكم هذه الأشياء؟",
  "site/src/words.Say.say_yes_only: Say yes only to what you really received.": "قولوا نعم فقط لما استلمتموه فعلًا.",
  "site/src/words.Say.were_these_paid: Were these paid?": "هل تم دفع هذه المبالغ؟",
  "site/src/words.Say.say_yes_if_paid: Say yes only to what was really paid.": "قولوا نعم فقط لما تم دفعه فعلًا.",
  "site/src/words.Say.reached_and_paid: Did these reach you, and were the bills paid?": "هل وصلتكم هذه الأشياء، وهل تم دفع الفواتير؟",
  "site/src/words.Say.say_yes_to_either: Say yes only to what you really received, or to what was really paid.": "قولوا نعم فقط لما استلمتموه فعلًا أو لما تم دفعه فعلًا.",
  "site/src/words.Say.we_got_it: Yes, we got it": "نعم، استلمناه",
  "site/src/words.Say.it_was_paid: Yes, it was paid": "نعم، تم الدفع",
  "site/src/words.Say.something_wrong: Something is wrong": "هناك مشكلة",
  "site/src/words.Say.what_is_wrong: What is wrong?": "ما المشكلة؟",
  "site/src/words.Say.tell_us_more: Tell us more if you wish, in any language": "أخبرونا بالمزيد إن أردتم، بأي لغة",
  "site/src/words.Say.asking_is_safe: It is always OK to ask. Your caseworker and their supervisor can read your question.": "من حقكم أن تسألوا دائمًا. يمكن لمسؤول حالتكم ومشرفه قراءة سؤالكم.",
  "site/src/words.Say.send_question: Send the question": "إرسال السؤال",
  "site/src/words.Say.cancel: Cancel": "إلغاء",
  "site/src/words.Say.history: History": "السجل",
  "site/src/words.Say.entered_by: Entered by <bdi>{name}</bdi>": "تسجيل من <bdi>{name}</bdi>",
  "site/src/words.Say.corrected_by: Corrected by <bdi>{name}</bdi>": "تصحيح من <bdi>{name}</bdi>",
  "site/src/words.Say.receipt_from: Receipt added by <bdi>{name}</bdi>": "إيصال من <bdi>{name}</bdi>",
  "site/src/words.Say.reply_from: Reply from <bdi>{name}</bdi>": "رد من <bdi>{name}</bdi>",
  "site/src/words.Say.withdrawn_by: Withdrawn by <bdi>{name}</bdi>": "سحب من قِبل <bdi>{name}</bdi>",
  "site/src/words.Say.moved_out_by: Moved to another family's sheet by <bdi>{name}</bdi>": "نُقل إلى كشف أسرة أخرى من قِبل <bdi>{name}</bdi>",
  "site/src/words.Say.moved_in_by: Moved here from another family's sheet by <bdi>{name}</bdi>": "نُقل إلى هنا من كشف أسرة أخرى من قِبل <bdi>{name}</bdi>",
  "site/src/words.Say.confirmed_by: Confirmed by <bdi>{name}</bdi>": "تأكيد من <bdi>{name}</bdi>",
  "site/src/words.Say.questioned_by: Question from <bdi>{name}</bdi>": "سؤال من <bdi>{name}</bdi>",
  "site/src/words.Say.accepted_by: Accepted by <bdi>{name}</bdi>": "قبول من <bdi>{name}</bdi>",
  "site/src/words.Say.returned_by: Returned by <bdi>{name}</bdi>": "إعادة من <bdi>{name}</bdi>",
  "site/src/words.Say.not_received: We did not get this.": "لم نستلم هذا.",
  "site/src/words.Say.wrong_number: We got a different number or amount.": "استلمنا عددًا أو مبلغًا مختلفًا.",
  "site/src/words.Say.damaged: It is broken or we cannot use it.": "إنه تالف أو لا نستطيع استخدامه.",
  "site/src/words.Say.wrong_price: The price looks wrong.": "السعر يبدو غير صحيح.",
  "site/src/words.Say.not_paid: This was not paid.": "لم يتم دفع هذا.",
  "site/src/words.Say.wrong_amount: The amount looks wrong.": "المبلغ يبدو غير صحيح.",
  "site/src/words.Say.other_concern: We have another question.": "لدينا سؤال آخر.",
  "site/src/words.Say.statement: Statement": "كشف الحساب",
  "site/src/words.Say.print: Print": "طباعة",
  "site/src/words.Say.back: Back": "رجوع",
  "site/src/words.Say.item: Item": "البند",
  "site/src/words.Say.date: Date": "التاريخ",
  "site/src/words.Say.status: Status": "الحالة",
  "site/src/words.Say.amount: Amount": "المبلغ",
  "site/src/words.Say.welcome: Welcome": "أهلًا وسهلًا",
  "site/src/words.Say.tagline: See what has arrived, what is still missing, and what money is yours.": "اعرفوا ما وصل، وما زال ناقصًا، وكم بقي لكم من المال.",
  "site/src/words.Say.email: Email": "البريد الإلكتروني",
  "site/src/words.Say.password: Password": "كلمة المرور",
  "site/src/words.Say.sign_in: Sign in": "تسجيل الدخول",
  "site/src/words.Say.forgot_password: Forgot your password?": "هل نسيت كلمة المرور؟",
  "site/src/words.Say.sign_in_again: Sign in again": "سجّل الدخول مرة أخرى",
  "site/src/words.Say.session_ended: Your session has ended.": "انتهت جلستك.",
  "site/src/words.Say.start_again: Start again": "البدء من جديد",
  "site/src/words.Say.your_account: Your account": "حسابك",
  "site/src/words.Say.change_password: Change password": "تغيير كلمة المرور",
  "site/src/words.Say.sign_out: Sign out": "تسجيل الخروج",
  "site/src/words.Say.current_password: Current password": "كلمة المرور الحالية",
  "site/src/words.Say.new_password: New password": "كلمة المرور الجديدة",
  "site/src/words.Say.password_changed: Your password has been changed.": "تم تغيير كلمة المرور.",
  "site/src/words.Say.send_link: Send a link": "إرسال رابط",
  "site/src/words.Say.link_sent: If that address has an account, a link is on its way. We send at most one every ten minutes. If your invitation has expired, ask to be invited again.": "إذا كان لهذا العنوان حساب فسيصلك رابط. نرسل رابطًا واحدًا على الأكثر كل عشر دقائق. إذا انتهت صلاحية دعوتك فاطلب دعوة جديدة.",
  "site/src/words.Say.choose_password: Choose a password": "اختر كلمة مرور",
  "site/src/words.Say.password_set: Your password has been set.": "تم حفظ كلمة المرور.",
  "site/src/words.Say.sign_in_with_it: Sign in with it": "سجّل الدخول بها",
  "site/src/words.Say.set_password: Set password": "حفظ كلمة المرور",
  "site/src/words.Say.get_new_link: Get a new link": "طلب رابط جديد",
  "site/src/words.Say.first_page: Go to the first page": "الذهاب إلى الصفحة الأولى",
  "deps/extra/data_table/data_table.Say.table_sort: Sort by": "الترتيب حسب",
  "deps/extra/data_table/data_table.Say.table_ascending: {column}, ascending": "{column}، تصاعديًا",
  "deps/extra/data_table/data_table.Say.table_descending: {column}, descending": "{column}، تنازليًا",
  "text: Bed": "سرير",
  "text: Bedding set": "طقم أغطية سرير",
  "text: Dining table": "طاولة طعام",
  "text: Chair": "كرسي",
  "text: Sofa": "أريكة",
  "text: Lamp": "مصباح",
  "text: Pots and pans": "قدور ومقالٍ",
  "text: Dishes and cutlery": "صحون وأدوات مائدة",
  "text: Towel": "منشفة",
  "text: Cleaning supplies": "مواد تنظيف",
  "text: First groceries": "المواد الغذائية الأولى",
  "text: Winter coat": "معطف شتوي",
  "text: School bag": "حقيبة مدرسية",
  "text: Phone": "هاتف",
  "text: This is required.": "هذا الحقل مطلوب.",
  "text: Choose one of the options.": "اختر أحد الخيارات.",
  "text: Keep this to 500 characters.": "الحد الأقصى 500 حرف.",
  "text: Dismiss": "إغلاق",
  "text: Something went wrong.": "حدث خطأ ما.",
  "text: There's nothing at this address.": "لا يوجد شيء في هذا العنوان.",
  "text: That isn't one of your sheets.": "هذا الكشف ليس لكم.",
  "text: The server can't be reached. Please try again.": "تعذر الاتصال بالخادم. حاول مرة أخرى.",
  "text: That wasn't saved, because the server can't be reached. Please try again.": "لم يتم الحفظ لتعذر الاتصال بالخادم. حاول مرة أخرى.",
  "text: Waiting for the server. Please keep this page open.": "بانتظار الخادم. أبقِ هذه الصفحة مفتوحة.",
  "text: That didn't go through, because this has changed since you saw it. Please check it and try again.": "لم يتم الحفظ لأن هذا البند تغيّر منذ أن رأيته. راجعه وحاول مرة أخرى.",
  "text: This line has been withdrawn.": "تم سحب هذا البند.",
  "text: This line has been moved to another sheet.": "تم نقل هذا البند إلى كشف آخر.",
  "text: This line has already been accepted.": "تم قبول هذا البند من قبل.",
  "text: Your family has already confirmed this.": "أكدت أسرتكم هذا من قبل.",
  "text: That's too many changes in a row, so someone else has to answer first.": "هذه تغييرات كثيرة متتالية. يجب أن يرد شخص آخر أولًا.",
  "text: Those details don't match an account.": "هذه البيانات لا تطابق أي حساب.",
  "text: This link has been used or has expired.": "هذا الرابط استُخدم أو انتهت صلاحيته.",
  "text: That isn't your current password.": "هذه ليست كلمة مرورك الحالية.",
  "text: That password is too common.": "كلمة المرور هذه شائعة جدًا.",
  "text: The password is too short. It needs at least {count} characters.": "كلمة المرور قصيرة جدًا. الحد الأدنى لعدد الأحرف هو {count}.",
  "document: Settling-In Money": "Settling-In Money"
}
