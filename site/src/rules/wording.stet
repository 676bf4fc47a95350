// The words in which the page describes a plan.
import ./clock { time_label }
import ./day { Audience, Day, Session, SessionId }
import ./losses { Loss }
import ./plan { Plan }
import ./schedule { Sitting }

pub table audience_label(audience: Audience) -> Str {
  :newcomers   => "First impressions"
  :anyone      => "Anyone"
  :experienced => "Knows the game"
}

table player_noun(audience: Audience) -> Str {
  :newcomers   => "newcomer"
  :anyone      => "player"
  :experienced => "experienced player"
}

pub fn signed(number: Int) -> Text {
  sign = if number > 0 { "+" } else if number < 0 { "−" } else { "" }
  "{sign}{number.abs().with_commas()}"
}

pub fn session_name(day: Day, session: Session) -> Text {
  "{day.game(session.game).title} at {time_label(session.start)}"
}

pub fn player_range(session: Session) -> Text {
  if session.fewest == session.most { "{session.most}" } else { "{session.fewest}–{session.most}" }
}

pub fn describe_sitting(day: Day, sitting: Sitting) -> Text {
  teaching = if sitting.newcomers.is_empty() {
    "and nobody needs teaching"
  } else {
    "with {sitting.teach_minutes()} min to teach it"
  }

  "{day.person(sitting.game.designer).name} runs it {sitting.span.label()}, {teaching}."
}

pub fn summary(plan: Plan) -> Text {
  sittings = plan.schedule.sittings
  taken = sittings.sum(sitting => sitting.players.size)
  offered = sittings.sum(sitting => sitting.session.most)
  idle = plan.day().attending().filter(person => plan.schedule.itinerary(person.id).is_empty())
  ending = if idle.is_empty() {
    "Everyone has a table."
  } else {
    "Not seated all day: {idle.map(person => person.name).join(", ")}."
  }

  "{taken} of {offered.with_noun("seat")} taken, in {sittings.size.with_noun("session")}. {ending}"
}

// Returns the whole schedule as plain text.
pub fn announcement(plan: Plan) -> Text {
  day = plan.day()
  var text = day.title
  for sitting in plan.schedule.sittings {
    table = day.table(sitting.session.table)
    players = sitting.players.map(player => day.person(player).name).join(", ")
    text.add("\n\n{sitting.span.label()} {sitting.game.title} ({table.name})")
    text.add("\n{day.person(sitting.game.designer).name} runs it for {players}.")
  }

  text
}

pub fn why_unfilled(plan: Plan, session: Session) -> Text {
  day = plan.day()
  designer = day.person(day.game(session.game).designer)
  match plan.shortfalls.get(session.id) else :refused {
    :refused => "No seating was found."
    :locked_empty => "It's locked with no players."
    :table_taken(other) => "The table is taken by {title_and_span(plan, other)}."
    :designer_busy(other) => "{designer.name} is needed at {title_and_span(plan, other)}."
    :designer_away => "{designer.name} is away."
    :outside_designers_hours => "{designer.name} is only here {designer.hours().label()}."
    :no_time_to_teach => "Too few know the game, and there's no time to teach it."
    :too_few(found) => {
      needed = session.fewest.with_noun(player_noun(session.audience))
      count = if found == 0 { "none" } else { "only {found}" }
      shortage = "Needs {needed}, and has {count}."

      // Someone who looks free may be needed to take over the designer's seat.
      playing = plan.schedule.sittings.first_where(other => {
        other.players.has(designer.id) and other.span.overlaps(plan.span_of(session))
      }) else return shortage

      "{shortage} {designer.name} is playing {title_and_span(plan, playing.session.id)}."
    }
  }
}

fn title_and_span(plan: Plan, id: SessionId) -> Text {
  session = plan.day().session(id)
  "{plan.day().game(session.game).title}, {plan.span_of(session).label()}"
}

pub fn describe_losses(day: Day, losses: [Loss]) -> Text {
  sentences = losses.map(loss => {
    names = loss.players.map(player => day.person(player).name)
    "{session_name(day, loss.session)} is locked, and would lose {listed(names)}."
  })

  subject = if losses.size == 1 { "it has" } else { "they have" }
  (sentences + ["If {subject} been played, that will be forgotten."]).join("\n")
}

fn listed(names: [Text]) -> Text {
  if names.size < 2 { return names.join("") }
  "{names[..names.size - 1].join(", ")} and {names[names.size - 1]}"
}
