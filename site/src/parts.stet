// Small pieces that several screens draw.
import icons { Icon }
import ../../src/labels { MatterLabel }
import ../../src/state { Standing }
import ./wording

pub view MatterName(matter: MatterLabel) {
  <span class="two-lines">
    <b>{matter.title}</b> " " <small>{wording.reference(matter)}</small>
  </span>
}

pub view StandingBadge(standing: Standing) {
  <span class="badge {tone(standing)}">
    match standing {
      :free | :assigned => <Icon name={icons.mail}/>
      :working => <Icon name={icons.book_open}/>
      :left => <Icon name={icons.history}/>
      :walled => <Icon name={icons.brick_wall}/>
      :blocked => <Icon name={icons.ban}/>
    }
    {wording.standing(standing)}
  </span>
}

table tone(standing: Standing) -> Literal {
  :free or :left => ""
  :assigned      => "warning"
  :working       => "success"
  :walled        => "primary"
  :blocked       => "danger"
}
