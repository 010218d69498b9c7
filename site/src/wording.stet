// The words that several screens use for the same thing.
import ../../src/roles { Role }

pub table role(role: Role) -> Str {
  :lawyer  => "Lawyer"
  :officer => "Conflicts officer"
  :admin   => "Admin"
}
