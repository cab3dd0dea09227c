// The words that the page shows for the server's values.
import ../../src/roles { Role }

pub table role(of: Role) -> Str {
  :visitor   => "Visitor"
  :adviser   => "Adviser"
  :registrar => "Registrar"
}
