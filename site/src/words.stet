// Everything that a family reads. Keep it plain, since many are reading a second language.
// Put <bdi> round each date, amount and name, and draw such a message with `parts.Said`.
import messages

pub table Say                            | text: Literal? {
  household(adults: Int, children: Int)  | `{adults, plural, one {# adult} other {# adults}}{children, plural, =0 {} one {, # child} other {, # children}}`
  arrival(date: Text)                    | `Arrival: <bdi>{date}</bdi>`
  caseworker(name: Text)                 | `Caseworker: <bdi>{name}</bdi>`
  who_can_confirm                        | `Who can confirm`
  only_the_family                        | `Only the family can say what has reached them. The staff cannot do it for them.`
  invited                                | `Invited`

  // The money
  allowance                              | `Allowance`
  allowance_hint                         | `A fixed amount that belongs to the family.`
  spent                                  | `Spent`
  spent_hint                             | `Purchases that were confirmed and accepted. Donations cost nothing.`
  handed_over                            | `Already handed over`
  handed_over_hint                       | `Money that the family has received.`
  being_checked                          | `Being checked`
  being_checked_hint                     | `Set aside until the family confirms it and a supervisor accepts it.`
  remaining                              | `What remains`
  held_back                              | `Held back`
  held_back_hint                         | `To buy the essentials that are still missing.`
  capped_hint(cost: Text)                | `The missing essentials cost <bdi>{cost}</bdi>, so all that remains is held back.`
  kept_for_bills                         | `Kept for bills`
  kept_hint                              | `To pay what is still unpaid on the bills.`
  kept_capped_hint(unpaid: Text)         | `The bills need <bdi>{unpaid}</bdi>, so all that remains after the essentials is kept.`
  free                                   | `Free to hand over`
  of_allowance(allowance: Text)          | `from an allowance of <bdi>{allowance}</bdi>`
  how_it_adds_up                         | `How it adds up`

  // The essentials
  still_missing                          | `Still missing`
  nothing_missing                        | `Every essential has arrived.`
  have_arrived                           | `Arrived`
  count_of(count: Int, needed: Int)      | `{count} of {needed} received`
  unconfirmed(count: Int)                | `Not confirmed yet: {count}`

  // The bills
  bills                                  | `Bills`
  short_by(amount: Text)                 | `The bills are short by <bdi>{amount}</bdi>.`
  due_on(date: Text)                     | `Due date: <bdi>{date}</bdi>`
  unpaid(amount: Text)                   | `Unpaid: <bdi>{amount}</bdi>`
  payment_of(amount: Text)               | `Payment of <bdi>{amount}</bdi>`
  added_by(name: Text)                   | `Added by <bdi>{name}</bdi>`
  cancelled_by(name: Text)               | `Cancelled by <bdi>{name}</bdi>`
  bill_cancelled                         | `Cancelled`
  bill_questioned                        | `Questioned`
  bill_overdue                           | `Overdue`
  bill_due                               | `Due`
  bill_paid                              | `Paid`

  // The lines
  for_you                                | `For you`
  essentials                             | `Essentials`
  all_lines                              | `All lines`
  nothing_for_you                        | `Nothing is waiting for you.`
  no_lines                               | `Nothing has been entered yet.`
  money_handed_over                      | `Money handed over`
  donated                                | `Donated`
  cash                                   | `Cash`
  bank_check                             | `Check`
  card                                   | `Prepaid card`
  transfer                               | `Bank transfer`
  counts_toward(name: Text, price: Text) | `On the list: <bdi>{name}</bdi>, <bdi>{price}</bdi> each`
  toward_bill(name: Text, date: Text)    | `For the bill: <bdi>{name}</bdi>, due <bdi>{date}</bdi>`
  uses_essentials_money(amount: Text)    | `This uses <bdi>{amount}</bdi> of the money for essentials.`
  uses_bills_money(amount: Text)         | `This uses <bdi>{amount}</bdi> of the money for bills.`
  see_receipt                            | `See the receipt`
  must_wait                              | `That is too many changes in a row. Someone else has to answer first.`
  is_waiting                             | `Waiting for the family`
  is_questioned                          | `Questioned by the family`
  is_confirmed                           | `Confirmed by the family`
  is_returned                            | `Returned to the caseworker`
  is_accepted                            | `Accepted`
  is_withdrawn                           | `Withdrawn`
  is_moved                               | `Moved to another sheet`

  // The family's answer
  did_these_reach_you                    | `Did these reach you?`
  say_yes_only                           | `Say yes only to what you really received.`
  were_these_paid                        | `Were these paid?`
  say_yes_if_paid                        | `Say yes only to what was really paid.`
  reached_and_paid                       | `Did these reach you, and were the bills paid?`
  say_yes_to_either                      | `Say yes only to what you really received, or to what was really paid.`
  we_got_it                              | `Yes, we got it`
  it_was_paid                            | `Yes, it was paid`
  something_wrong                        | `Something is wrong`
  what_is_wrong                          | `What is wrong?`
  tell_us_more                           | `Tell us more if you wish, in any language`
  asking_is_safe                         | `It is always OK to ask. Your caseworker and their supervisor can read your question.`
  send_question                          | `Send the question`
  cancel                                 | `Cancel`

  // A line's history
  history                                | `History`
  entered_by(name: Text)                 | `Entered by <bdi>{name}</bdi>`
  corrected_by(name: Text)               | `Corrected by <bdi>{name}</bdi>`
  receipt_from(name: Text)               | `Receipt added by <bdi>{name}</bdi>`
  reply_from(name: Text)                 | `Reply from <bdi>{name}</bdi>`
  withdrawn_by(name: Text)               | `Withdrawn by <bdi>{name}</bdi>`
  moved_out_by(name: Text)               | `Moved to another family's sheet by <bdi>{name}</bdi>`
  moved_in_by(name: Text)                | `Moved here from another family's sheet by <bdi>{name}</bdi>`
  confirmed_by(name: Text)               | `Confirmed by <bdi>{name}</bdi>`
  questioned_by(name: Text)              | `Question from <bdi>{name}</bdi>`
  accepted_by(name: Text)                | `Accepted by <bdi>{name}</bdi>`
  returned_by(name: Text)                | `Returned by <bdi>{name}</bdi>`
  not_received                           | `We did not get this.`
  wrong_number                           | `We got a different number or amount.`
  damaged                                | `It is broken or we cannot use it.`
  wrong_price                            | `The price looks wrong.`
  not_paid                               | `This was not paid.`
  wrong_amount                           | `The amount looks wrong.`
  other_concern                          | `We have another question.`

  // The statement
  statement                              | `Statement`
  print                                  | `Print`
  back                                   | `Back`
  item                                   | `Item`
  date                                   | `Date`
  status                                 | `Status`
  amount                                 | `Amount`

  // Accounts
  welcome                                | `Welcome`
  tagline                                | `See what has arrived, what is still missing, and what money is yours.`
  email                                  | `Email`
  password                               | `Password`
  sign_in                                | `Sign in`
  forgot_password                        | `Forgot your password?`
  sign_in_again                          | `Sign in again`
  session_ended                          | `Your session has ended.`
  start_again                            | `Start again`
  your_account                           | `Your account`
  change_password                        | `Change password`
  sign_out                               | `Sign out`
  current_password                       | `Current password`
  new_password                           | `New password`
  password_changed                       | `Your password has been changed.`
  send_link                              | `Send a link`
  link_sent                              | `If that address has an account, a link is on its way. We send at most one every ten minutes. If your invitation has expired, ask to be invited again.`
  choose_password                        | `Choose a password`
  password_set                           | `Your password has been set.`
  sign_in_with_it                        | `Sign in with it`
  set_password                           | `Set password`
  get_new_link                           | `Get a new link`
  first_page                             | `Go to the first page`
}

pub Say is translated

// The catalogs have the names on the standard list. Any other is shown as the staff wrote it.
pub fn item_name(name: Str) -> Text { messages.translate(name) }
