// The records of outside knowledge, on a person's page or a matter's.
import avatar { Avatar }
import locale
import ../../src/outside { Listed }
import ./tie_list { Subject }

pub view OutsideList(subject: Subject, listed: [Listed]) {
  if listed.is_empty() {
    <p class="empty">"No outside knowledge has been recorded."</p>
  }
  <ul class="list ties" id="outside">
    for known in listed key (known.person.id, known.matter.id) {
      <li>
        if subject is :person { <Avatar name={known.person.name}/> }
        <div>
          match subject {
            :person => <a href="/people/{known.person.id}"><b>{known.person.name}</b></a>
            :matter => <a href="/matters/{known.matter.id}">
              <b>{known.matter.title}</b> " · {known.matter.client}"
            </a>
          }
          for i, record in known.records key i {
            <p class="record">
              "Since {locale.date(record.day)}: {record.reason} "
              <small>
                "Recorded by {record.officer}, {locale.date_time(record.at)}"
                if i > 0 { ". An earlier day has since been recorded." }
              </small>
            </p>
          }
        </div>
        if known.acknowledged_at is some(at) {
          <span class="badge success">"Acknowledged {locale.date_time(at)}"</span>
        } else {
          <span class="badge warning">"Not yet acknowledged"</span>
        }
      </li>
    }
  </ul>
}
