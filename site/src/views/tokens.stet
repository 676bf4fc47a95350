// The small marks that stand for people and for kinds of session.
import icons { Icon }
import ../rules/day { Audience }

pub view Meeple() {
  <span class="meeple" aria-hidden="true"></span>
}

// A newcomer has a star in place of a meeple.
pub view PlayerToken(name: Str, is_new: Bool) {
  <li class="token" class.new={is_new}>
    if is_new { <Icon name={icons.sparkle}/> } else { <Meeple/> }
    {name}
    if is_new { <span class="sr-only">" (new)"</span> }
  </li>
}

pub view AudienceIcon(audience: Audience) {
  match audience {
    :newcomers => <Icon name={icons.sparkles}/>
    :anyone => <Icon name={icons.users}/>
    :experienced => <Icon name={icons.graduation_cap}/>
  }
}
