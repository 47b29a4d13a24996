// How a caseworker sends a line's receipt, and hears of one that wasn't saved.
import calls { CallError }
import uploads
import widgets/toasts
import ../../src/receipts
import ../../src/sheets
import ../../src/shown_lines { ShownLine }
import ./line_words

// Marks the page's uploads as this line's. `FailedReceipt` reads the family's id back.
fn group_of(line: ShownLine) -> Text { "{line.version.family_id}/{line.version.id}" }

pub view ReceiptButton(line: ShownLine) {
  <uploads.FileButton
    class="small"
    accept="image/jpeg,image/png,image/webp,application/pdf"
    multiple={false}
    on.files={for file in value { attach(group_of(line), line, file) }}
  >
    if line.has_receipt { "Replace receipt" } else { "Add receipt" }
  </uploads.FileButton>
}

// A line has one file on its way at most, so nothing is ever waiting behind one that has failed.
action attach(group: Text, line: ShownLine, file: File) {
  restart if running for group

  for earlier in uploads.queue.filter(it => it.group == group) { uploads.cancel(earlier.id) }
  _ = await uploads.send(file, () => await save(line, file), group: group)
}

const in_doubt = "This may have been saved, or may still arrive. Check the receipt, and choose a file again if it's wrong."

// The server refuses a file if another has been added since it set out. That's for one which the
// page has given up on, so this one, which is still wanted, is sent again.
fn save(line: ShownLine, file: File) {
  var added = line.history.count(event => event.step is :attached)
  loop {
    await Server.receipts.attach(line.version.family_id, line.version.id, file, added) catch e {
      if e.kind is :uncertain { fail CallError { ..e, message: in_doubt } }
      if e.code != "overtaken" { fail e }
      added += 1
      continue
    }

    return
  }
}

fn is_in_doubt(upload: uploads.Entry) -> Bool {
  upload.stage is :failed(message, _) and message == in_doubt
}

pub view ReceiptProgress(line: ShownLine) {
  live group = group_of(line)

  // The list would offer to remove it, which nothing can once the server may have it.
  if uploads.queue.first_where(it => it.group == @group and is_in_doubt(it)) is some(upload) {
    <div class="alert warning notice" role="alert">
      <p><bdi>{upload.name}</bdi>": {in_doubt}"</p>
      <button class="small" on.click={uploads.cancel(upload.id)}>"Dismiss"</button>
    </div>
  } else {
    <uploads.UploadList group={@group} class="receipt-progress"/>
  }
}

// This goes in the layout, since a line can be accepted while its card isn't on the screen.
pub view FailedReceipts() {
  for upload in uploads.queue if upload.stage is :failed(_, _) { <FailedReceipt upload={upload}/> }
}

view FailedReceipt(upload: uploads.Entry) {
  live family_id = Text(upload.group.cut('/').0)
  live sheet = Server.sheets.get(@family_id)

  fn give_up(about: Str) {
    fate = if is_in_doubt(upload) { "may not have been saved" } else { "wasn't saved" }
    news = "{upload.name} {fate}, and you can no longer add a receipt to {about}."
    toasts.show(news, kind: :error, duration: 0s)
    uploads.cancel(upload.id)
  }

  task watch {
    restart on @sheet, @sheet.failure

    if @sheet.failure?.kind == :not_found {
      give_up("that family's sheet")
    } else if @sheet is some(sheet)
        and sheet.lines.first_where(it => group_of(it) == upload.group) is some(line)
        and not line.actions.has(:attach) {
      give_up("{line_words.title(line.entry)} for {sheet.details.name}")
    }
  }
}
