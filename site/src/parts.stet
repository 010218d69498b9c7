// Small pieces that several screens draw.
import icons { Icon }
import ../../src/labels { Lawyer, MatterLabel }
import ../../src/state { Standing }
import ./wording

pub view MatterName(matter: MatterLabel) {
  <span class="two-lines">
    <b>{matter.title}</b> " " <small>{wording.reference(matter)}</small>
  </span>
}

// A line of a `<dl class="name-groups">`. It's left out if there's nobody in it.
pub view NameGroup(label: Str, lawyers: [Lawyer], ...dd) {
  if not lawyers.is_empty() {
    <dt>{label}</dt>
    <dd ...>
      for lawyer in lawyers { <span class="name-tag">{lawyer.name}</span> }
    </dd>
  }
}

pub view StandingBadge(standing: Standing) {
  <span class="badge {tone(standing)}">
    match standing {
      :free => <Icon name={icons.check}/>
      :outside => <Icon name={icons.ear}/>
      :assigned => <Icon name={icons.mail}/>
      :working => <Icon name={icons.book_open}/>
      :left => <Icon name={icons.history}/>
      :walled => <Icon name={icons.brick_wall}/>
      :blocked => <Icon name={icons.ban}/>
    }
    {wording.standing(standing)}
  </span>
}

table tone(standing: Standing) -> Literal {
  :free or :outside or :left => ""
  :assigned                  => "warning"
  :working                   => "success"
  :walled                    => "primary"
  :blocked                   => "danger"
}
