// Where a planner starts a lot, with the proposed numbers or their own, and chooses its dye bath.
import widgets/dialog
import ../calendar
import ../dialogs
import ../questions { Question }
import ../rules/catch_up { CatchUp, Dyeing, Way }
import ../rules/changes { Change }
import ../rules/factory { Factory }
import ../rules/lineup { Lineup, Turn }
import ../rules/schedule { Schedule }
import ../rules/sizes { BySize }
import ../rules/standing { Standing, delays }
import ../rules/workdays { Day }
import ../state
import ./dialog_parts { Buttons, Heading }
import ./form { Form }
import ./size_fields { SizeFields, Typed }
import ./timeline { Scale }
import ./words

pub view PlanDialog(standing: Standing) {
  var typed = Typed(standing.proposal else BySize {})
  var choice: Dyeing? = none
  var days_to_wait = 0
  var chosen_turn = Turn.last

  // Another tab may free a line, and then there's no choice to make.
  live turn = if state.lineup.has_free_line() { Turn.last } else { @chosen_turn }
  live socks = @typed.quantities()
  live plan = plan_with(state.lineup)
  live way = chosen_from(@plan)
  live change = Change.start_lot(standing.id, @socks, @way)
  live trial = state.try_out(@change)

  fn plan_with(lineup: Lineup) -> CatchUp {
    CatchUp(state.factory, standing.id, @socks, lineup, days_to_wait: @days_to_wait, turn: @turn)
  }

  fn chosen_from(offered: CatchUp) -> Way {
    offered.ways.first_where(it => it.dyeing == @choice) else offered.best
  }

  // A new day can put another bath in place of the one that was showing.
  fn question_since(seen_on: Day) -> Question? {
    seen = chosen_from(plan_with(Lineup(state.factory, seen_on)))
    if (seen.dyeing, seen.dyed_on) == (@way.dyeing, @way.dyed_on) { return none }
    Question {
      title: "{name_of(@way)}?",
      detail: "The day has changed since this lot was planned, and so has its bath.",
      accept: "Start it",
      holds: :today_only,
    }
  }

  // A bath that suited one turn may be a poor choice for the other.
  fn choose_turn(picked: Turn) {
    @chosen_turn = picked
    @choice = none
  }

  title = if standing.status == :not_started { "Start the first lot" } else { "Start an extra lot" }
  verb = if @turn == :first or state.lineup.has_free_line() { "Knitting" } else { "Queued" }
  news = "{verb} {words.socks(@socks.total())} for {standing.order.customer}."

  <dialog.AlertDialog class="roomy" aria-label={title} on.close={dialogs.close()}>
    <Form on.submit={state.make(@change, news, question: question_since(value))}>
      <Heading title={title} order={standing.order}/>
      <SizeFields
        legend="Socks to knit"
        typed={edit @typed}
        hints={standing.by_size.map(figures => "{words.pairs(figures.missing)} needed")}
      />
      <small>"The proposal allows for this lot's own losses, and is rounded up to dozens."</small>
      if @trial is :allowed(after) {
        if not state.lineup.has_free_line() {
          <Turns chosen={@turn} after={after} on.choose={choose_turn(value)}/>
        }
        <Ways
          plan={@plan}
          chosen={@way}
          socks={@socks.total()}
          due={standing.order.due}
          on.choose={@choice = value}
        />
        if @way.dyeing == :alone {
          <label>
            "Days for other lots to catch this bath: {@days_to_wait}"
            <input
              type="range"
              min="0"
              max="10"
              value={edit @days_to_wait}
              on.input={@choice = :alone}
            />
          </label>
        }
        missing =
          Standing(after, standing.id, state.outlook, Lineup(after, calendar.today)).missing_pairs()
        <p
          class="alert outcome"
          class.warning={missing > 0}
          class.success={missing == 0}
          role="status"
        >
          if missing > 0 {
            "The order would still be {words.pairs(missing)} short."
          } else {
            "With this lot, there would be enough pairs in every size."
          }
        </p>
      }
      <Buttons accept="Start knitting" problem={@trial.problem()}/>
    </Form>
  </dialog.AlertDialog>
}

view Turns(chosen: Turn, after: Factory, on.choose: Turn) {
  <fieldset class="turns">
    <legend>"No knitting line is free."</legend>
    for turn in Turn.all {
      <label class="turn">
        <input
          type="radio"
          name="turn"
          aria-label={turn.label}
          checked={turn == chosen}
          on.change={on.choose(turn)}
        />
        <strong>{turn.label}</strong>
        <small>"Starts {words.day(state.lineup.start_day(turn))}"</small>
      </label>
    }
  </fieldset>
  if chosen == :first {
    late = delays(state.factory, after, calendar.today)
    if not late.is_empty() {
      <p class="alert warning delays" role="status">{words.delays(late)}</p>
    }
  }
}

view Ways(plan: CatchUp, chosen: Way, socks: Int, due: Day, on.choose: Dyeing) {
  last_finish = plan.ways.map(way => way.finished_on).max() else chosen.finished_on
  shared_bath: Day? = match plan.race {
    :in_time(bath, _) | :too_late(bath, _) => state.factory.baths[bath].day
    :already_run(_) | :no_bath => none
  }

  scale = Scale(calendar.today, last_finish, shared_bath, due)

  <fieldset class="choices">
    <legend class="race">{words.race(plan.race)}</legend>
    <timeline.Axis scale={scale}/>
    for way in plan.ways {
      <label class="choice">
        <input
          type="radio"
          name="way"
          aria-label={name_of(way)}
          checked={way == chosen}
          on.change={on.choose(way.dyeing)}
        />
        <strong>{name_of(way)}</strong>
        <span
          class="badge"
          class.success={way.finished_on <= due}
          class.danger={way.finished_on > due}
        >
          "Done {words.day(way.finished_on)}"
          if way.finished_on > due { ", late" }
        </span>
        <small class.danger={not way.made_late.is_empty()}>{remark_on(way)}</small>
        <timeline.Track
          scale={scale}
          route={state.schedule.route(socks, state.lineup.start_day(way.turn), way.dyed_on)}
        />
      </label>
    }
    <timeline.Key scale={scale}/>
  </fieldset>
}

fn name_of(way: Way) -> Text {
  day = words.day(way.dyed_on)
  match way.dyeing {
    :share(bath) => "Catch {words.bath(bath)} on {day}"
    :hold(bath) => "Hold {words.bath(bath)} until {day}"
    :join(bath) => "Join {words.bath(bath)} on {day}"
    :alone => "Book a new bath on {day}"
  }
}

fn remark_on(way: Way) -> Text {
  if not way.made_late.is_empty() { return words.makes_late(state.factory, way.made_late) }

  match way.dyeing {
    :share(_) => "They'll match the order's other socks in this bath."
    :hold(_) => "They'll match the order's other socks, but every lot in the bath has to wait."
    :join(_) => "This bath is booked already. They'll only pair with socks from it."
    :alone => "This takes a run of the dyehouse. They'll only pair with socks from it."
  }
}
