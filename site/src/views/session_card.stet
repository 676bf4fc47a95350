// One session, as it lies on the board.
import icons { Icon }
import ../rules/day { Day, Session }
import ../rules/layout
import ../rules/plan { Plan }
import ../rules/schedule { Sitting }
import ../rules/wording
import ./tokens { AudienceIcon, PlayerToken }

pub view SessionCard(plan: Plan, session: Session, is_crowded: Bool) {
  day = plan.day()
  game = day.game(session.game)
  span = plan.span_of(session)
  teaching = span.minutes() - session.play_minutes

  <div
    class="session-card"
    class.unfilled={not plan.fills(session.id)}
    class.brief={span.minutes() < 40}
    class.crowded={is_crowded}
    data-color={game.color}
  >
    <div class="teaching-band" style.height="{layout.percent_of(teaching, span)}%"></div>
    <div class="heading">
      <strong class="title">{game.title}</strong>
      if session.is_locked {
        <span role="img" aria-label="Seats locked"><Icon name={icons.lock}/></span>
      }
      <span class="needs" data-audience={session.audience}>
        <AudienceIcon audience={session.audience}/>
        <span class="sr-only">"{wording.audience_label(session.audience)}, "</span>
        {wording.player_range(session)}
      </span>
    </div>
    <div class="details">
      <span class="designer">{day.person(game.designer).name}</span>
      <span class="when">
        {span.label()}
        if teaching > 0 { " · teach {teaching}" }
      </span>
    </div>
    if plan.schedule.sitting(session.id) is some(sitting) {
      <Players day={day} sitting={sitting}/>
    } else {
      <p class="why">
        <Icon name={icons.triangle_alert}/>
        <strong>"Can't fill. "</strong>
        if not is_crowded { {wording.why_unfilled(plan, session)} }
      </p>
    }
  </div>
}

view Players(day: Day, sitting: Sitting) {
  spare = sitting.session.most - sitting.players.size

  <ul class="tokens">
    for player in sitting.players {
      <PlayerToken name={day.person(player).name} is_new={sitting.newcomers.has(player)}/>
    }
    if spare > 0 { <li class="token spare">"{spare} spare"</li> }
  </ul>
}
