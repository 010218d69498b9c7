// The words that several screens use for the same thing.
import ../../src/labels { MatterLabel }
import ../../src/roles { Role }

pub table role(role: Role) -> Str {
  :lawyer  => "Lawyer"
  :officer => "Conflicts officer"
  :admin   => "Admin"
}

pub fn reference(matter: MatterLabel) -> Text { "{matter.client} · No. {matter.id}" }
