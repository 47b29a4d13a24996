// How a caseworker sends a line's receipt, and hears of one that wasn't saved.
import calls { CallError }
import uploads
import widgets/toasts
import ../../src/lines { Version }
import ../../src/receipts
import ../../src/sheets
import ../../src/shown_lines { ShownLine }
import ./line_words

// An upload only keeps the name of its group, which here is its line's id, and the words of its
// failure. This is the rest of what's known of the file that was last chosen for a line.
data Chosen {
  family_id: Text,
  is_in_doubt: Bool = false,  // whether its last failure leaves open that the server has it
}

var chosen = Map<Text, Chosen>()  // by the line's id

pub view ReceiptButton(line: ShownLine) {
  <uploads.FileButton
    class="small"
    accept="image/jpeg,image/png,image/webp,application/pdf"
    multiple={false}
    on.files={for file in value { attach(line.version.id, line, file) }}
  >
    if line.has_receipt { "Replace receipt" } else { "Add receipt" }
  </uploads.FileButton>
}

// A line has one file on its way at most, so nothing is ever waiting behind one that has failed.
action attach(line_id: Text, line: ShownLine, file: File) {
  restart if running for line_id

  for earlier in uploads.queue.filter(it => it.group == line_id) { uploads.cancel(earlier.id) }
  @chosen[line_id] = Chosen { family_id: line.version.family_id }
  _ = await uploads.send(file, () => await save_or_fail(line, file), group: line_id)
}

const in_doubt = "This may have been saved, or may still arrive. Check the receipt, and choose a file again if it's wrong."

fn save_or_fail(line: ShownLine, file: File) {
  await save(line, file) catch e {
    @chosen[line.version.id].is_in_doubt = e.kind is :uncertain
    fail if e.kind is :uncertain { CallError { ..e, message: in_doubt } } else { e }
  }
}

// The server refuses a file if the line has had more receipts than its sender knew of. That stops
// one which the page has given up on, but this one is still wanted. The refusal only says that
// there has been at least one more, so this allows for one more, and sends it again.
fn save(line: ShownLine, file: File) {
  Version { family_id, id, .. } = line.version
  var receipts_known = line.history.count(event => event.step is :attached)
  loop {
    await Server.receipts.attach(family_id, id, file, receipts_known) catch e {
      if e.code != "overtaken" { fail e }
      receipts_known += 1
      continue
    }

    return
  }
}

fn is_in_doubt(upload: uploads.Entry) -> Bool {
  upload.stage is :failed(_, _) and @chosen.get(upload.group)?.is_in_doubt == true
}

pub view ReceiptProgress(line: ShownLine) {
  live group = line.version.id

  // The list would offer to remove it, which nothing can once the server may have it.
  if uploads.queue.first_where(it => it.group == @group and is_in_doubt(it)) is some(upload) {
    <div class="alert warning notice" role="alert">
      <p><bdi>{upload.name}</bdi>": {in_doubt}"</p>
      <button class="small" on.click={uploads.cancel(upload.id)}>"Dismiss"</button>
    </div>
  } else {
    <uploads.UploadList group={@group} class="receipt-progress"/>
  }
}

// This goes in the layout, since a line can be accepted while its card isn't on the screen.
pub view FailedReceipts() {
  for upload in uploads.queue if upload.stage is :failed(_, _) {
    <FailedReceipt upload={upload} family_id={@chosen[upload.group].family_id}/>
  }
}

view FailedReceipt(upload: uploads.Entry, family_id: Str) {
  live sheet = Server.sheets.get(family_id)

  fn give_up(about: Str) {
    fate = if is_in_doubt(upload) { "may not have been saved" } else { "wasn't saved" }
    news = "{upload.name} {fate}, and you can no longer add a receipt to {about}."
    toasts.show(news, kind: :error, duration: 0s)
    uploads.cancel(upload.id)
  }

  task watch {
    restart on @sheet, @sheet.failure

    if @sheet.failure?.kind == :not_found {
      give_up("that family's sheet")
    } else if @sheet is some(sheet)
        and sheet.lines.first_where(it => it.version.id == upload.group) is some(line)
        and not line.actions.has(:attach) {
      give_up("{line_words.title(line.entry)} for {sheet.details.name}")
    }
  }
}
