// Where a family's allowance has gone, as a bar and as a sum.
import ../../share/money { Money }
import ../../src/sheet { Figures }
import ./parts { Dollars, Said, dollars }
import ./words { Say, say }

// The parts that an allowance is made of.
type Share = spent | handed_over | being_checked | held_back | kept_for_bills | free

table Share.label(self) -> Say {
  :spent          => :spent
  :handed_over    => :handed_over
  :being_checked  => :being_checked
  :held_back      => :held_back
  :kept_for_bills => :kept_for_bills
  :free           => :free
}

fn Share.amount(self, figures: Figures) -> Money {
  match self {
    :spent => figures.spent
    :handed_over => figures.handed_over
    :being_checked => figures.being_checked
    :held_back => figures.held_back
    :kept_for_bills => figures.kept_for_bills
    :free => figures.free
  }
}

pub view MoneyBanner(figures: Figures) {
  live shares = Share.all.filter(share => share.amount(figures) > 0)

  <div class="banner">
    <p class="headline">
      <span>{say(:free)}</span>
      <strong><Dollars amount={figures.free}/></strong>
      <small><Said message={:of_allowance(dollars(figures.allowance))}/></small>
    </p>
    <div class="shares">
      <div class="bar" aria-hidden="true">
        for share in @shares {
          percent = 100.0 * F64(share.amount(figures).units) / F64(figures.allowance.units)
          <span class="share-{share.name}" style.width="{percent}%"></span>
        }
      </div>
      <ul class="legend">
        for share in @shares {
          <li>
            <span><Swatch share={share}/>"{say(share.label())} "</span>
            <b><Dollars amount={share.amount(figures)}/></b>
          </li>
        }
      </ul>
    </div>
  </div>
}

pub view MoneySum(figures: Figures) {
  live held_back_hint: Say = if figures.missing_cost > figures.held_back {
    :capped_hint(dollars(figures.missing_cost))
  } else {
    :held_back_hint
  }

  live kept_hint: Say = if figures.unpaid > figures.kept_for_bills {
    :kept_capped_hint(dollars(figures.unpaid))
  } else {
    :kept_hint
  }

  <div class="card sum">
    <h2>{say(:how_it_adds_up)}</h2>
    <dl>
      <div class="total">
        <dt>{say(:allowance)}</dt>
        <dd class="amount"><Dollars amount={figures.allowance}/></dd>
        <dd class="hint">{say(:allowance_hint)}</dd>
      </div>
      <Deduction share={:spent} hint={:spent_hint} figures={figures}/>
      <Deduction share={:handed_over} hint={:handed_over_hint} figures={figures}/>
      <Deduction share={:being_checked} hint={:being_checked_hint} figures={figures}/>
      <div class="total">
        <dt>{say(:remaining)}</dt><dd class="amount"><Dollars amount={figures.remaining}/></dd>
      </div>
      <Deduction share={:held_back} hint={@held_back_hint} figures={figures}/>
      if figures.has_bills {
        <Deduction share={:kept_for_bills} hint={@kept_hint} figures={figures}/>
      }
      <div class="total result">
        <dt>{say(:free)}</dt><dd class="amount"><Dollars amount={figures.free}/></dd>
      </div>
    </dl>
  </div>
}

view Deduction(share: Share, hint: Say, figures: Figures) {
  <div>
    <dt><Swatch share={share}/>{say(share.label())}</dt>
    <dd class="amount">"− " <Dollars amount={share.amount(figures)}/></dd>
    <dd class="hint"><Said message={hint}/></dd>
  </div>
}

view Swatch(share: Share) { <span class="swatch share-{share.name}"></span> }
