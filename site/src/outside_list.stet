// The records of outside knowledge, on a person's page or a matter's.
import locale
import ../../src/outside { Listed }
import ./parts { Subject, SubjectRow }

pub view OutsideList(subject: Subject, listed: [Listed]) {
  if listed.is_empty() {
    <p class="empty">"No outside knowledge has been recorded."</p>
  }
  <ul class="list ties" id="outside">
    for known in listed key (known.person.id, known.matter.id) {
      <SubjectRow subject={subject} person={known.person} matter={known.matter}>
        view details() {
          for i, record in known.records key i {
            <p class="record">
              "Since {locale.date(record.day)}: {record.reason} "
              <small>
                "Recorded by {record.officer}, {locale.date_time(record.at)}"
                if i > 0 { ". An earlier day has since been recorded." }
              </small>
            </p>
          }
        }
        if known.acknowledged_at is some(at) {
          <span class="badge success">"Acknowledged {locale.date_time(at)}"</span>
        } else {
          <span class="badge warning">"Not yet acknowledged"</span>
        }
      </SubjectRow>
    }
  </ul>
}
