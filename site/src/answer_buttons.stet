// How a family ticks a line or questions it.
import calls
import icons { Icon }
import ../../share/entries { Entry }
import ../../share/steps { Concern, Question }
import ../../src/lines
import ../../src/shown_lines { ShownLine }
import ./form_parts { FormButtons, FormDialog }
import ./line_views { Title }
import ./line_words
import ./words { say }

pub view AnswerButtons(line: ShownLine) {
  live decision = calls.deciding_on(line.version)
  live title = line_words.title(line.entry)
  live is_ticked = not line.actions.has(:confirm)
  live yes = say(if line.entry.is_payment() { :it_was_paid } else { :we_got_it })
  var is_asking = false

  <div class="answers">
    // This stays in its place once it's ticked, so that a second tap lands on nothing else.
    <button
      class.primary={line.stage is :waiting}
      class.ticked={@is_ticked}
      disabled={@is_ticked}
      aria-label="{@yes}: {@title}"
      on.click={await Server.lines.confirm(@decision.seen)}
    >
      <Icon name={icons.check}/>{@yes}
    </button>
    <button aria-label="{say(:something_wrong)}: {@title}" on.click={@is_asking = true}>
      <Icon name={icons.message_circle_question_mark}/>{say(:something_wrong)}
    </button>
  </div>
  if @is_asking {
    <QuestionForm
      about={line.entry}
      concerns={line_words.concerns(line.entry)}
      on.ask={await Server.lines.question(@decision.seen, value)}
      on.close={@is_asking = false}
    />
  }
}

view QuestionForm(about: Entry, concerns: List<Concern>, on.ask: Question, on.close) {
  <FormDialog title={say(:what_is_wrong)} on.close={on.close()}>
    // allow(unchecked-edit): the line is only named here, and every field starts blank.
    <form
      on.submit={
        await on.ask(form)
        await on.close()
      }
    >
      <fieldset class="choices" name="concern">
        <legend><Title entry={about}/></legend>
        for concern in concerns {
          <label>
            <input type="radio" name="concern" value={concern.name} required/>
            {say(line_words.concern(concern))}
          </label>
        }
      </fieldset>
      <label>{say(:tell_us_more)} <textarea name="remark" dir="auto"></textarea></label>
      <p class="muted">{say(:asking_is_safe)}</p>
      <FormButtons submit={say(:send_question)} on.cancel={on.close()}/>
    </form>
  </FormDialog>
}
