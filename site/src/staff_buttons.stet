// What a caseworker or a supervisor can do to a line. The server says which of these to offer.
import calls
import icons { Icon }
import ../../share/steps { Action, Reason }
import ../../src/lines
import ../../src/shown_lines { ShownLine }
import ./budget { Budget }
import ./entry_forms { Correction }
import ./form_parts { FormButtons, FormDialog }
import ./line_words
import ./move_button { MoveButton }
import ./receipt_views { ReceiptButton, ReceiptProgress }

// The steps that need a note.
table Noted | action: Action | button: Str | prompt: Str                           | submit: Str {
  send_back | :send_back     | "Return"    | "What should the caseworker look at?" | "Return the line"
  reply     | :reply         | "Reply"     | "Your reply"                          | "Send the reply"
  withdraw  | :withdraw      | "Withdraw"  | "Why shouldn't it count?"             | "Withdraw the line"
}

pub view StaffButtons(line: ShownLine, budget: Budget) {
  live decision = calls.deciding_on(line.version)
  live title = line_words.title(line.entry)
  var noting: Noted? = none
  var is_correcting = false

  fn send(step: Noted, reason: Reason) {
    match step {
      :send_back => await Server.lines.send_back(@decision.seen, reason)
      :reply => await Server.lines.reply(@decision.seen, reason)
      :withdraw => await Server.lines.withdraw(@decision.seen, reason)
    }
  }

  <div class="row">
    if line.actions.has(:accept) {
      <button
        class="primary small"
        aria-label="Accept {@title}"
        on.click={await Server.lines.accept(@decision.seen)}
      >
        <Icon name={icons.check_check}/>"Accept"
      </button>
    }
    if line.actions.has(:correct) {
      <button class="small" aria-label="Correct {@title}" on.click={@is_correcting = true}>
        "Correct"
      </button>
    }
    if line.actions.has(:attach) { <ReceiptButton line={line}/> }
    for step in Noted.all if line.actions.has(step.action) {
      <button class="small" aria-label="{step.button} {@title}" on.click={@noting = step}>
        {step.button}
      </button>
    }
    if line.actions.has(:move) {
      <MoveButton
        family_id={line.version.family_id}
        about={@title}
        on.move={_ = await Server.lines.move(@decision.seen, value)}
      />
    }
  </div>
  <ReceiptProgress line={line}/>
  if @is_correcting {
    <Correction line={line} budget={budget} on.close={@is_correcting = false}/>
  }
  if @noting is some(step) {
    <NoteForm
      step={step}
      about={@title}
      on.send={await send(step, value)}
      on.close={@noting = none}
    />
  }
}

view NoteForm(step: Noted, about: Str, on.send: Reason, on.close) {
  fn send(reason: Reason) { await on.send(reason) }

  <FormDialog title="{step.button}: {about}" on.close={on.close()}>
    <form
      on.submit={
        await send(form)
        form.reset()
        await on.close()
      }
    >
      <label>{step.prompt} <textarea name="reason" dir="auto" required></textarea></label>
      <p class="muted">"The family can read this too."</p>
      <FormButtons submit={step.submit} on.cancel={on.close()}/>
    </form>
  </FormDialog>
}
