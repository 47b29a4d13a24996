// The essentials that every home should have.
import ./money { Amount }

pub type Title = Text
  where not it.is_blank() and it.char_count() <= 80, "Say what it is, in up to 80 characters."

pub type Quantity = Int where 1 <= it <= 999, "Enter a number from 1 to 999."

// Whom an essential is needed for.
pub table Basis | label: Str {
  person        | "each person"
  adult         | "each adult"
  child         | "each child"
  home          | "the home"
}

// Each essential has a picture, for a family that can't read its name.
pub type Picture =
  | bed
  | bedding
  | table
  | chair
  | sofa
  | lamp
  | cooking
  | dishes
  | bath
  | cleaning
  | food
  | clothes
  | school
  | baby
  | phone
  | travel
  | box

pub data Essential {
  name: Title,
  picture: Picture = :box,
  quantity: Quantity = 1,
  basis: Basis = :person,
  list_price: Amount,
}

pub type Adults = Int where 1 <= it <= 30, "Enter a number from 1 to 30."
pub type Children = Int where 0 <= it <= 30, "Enter a number from 0 to 30."
pub data Household { adults: Adults, children: Children }

// An essential on the agency's list, or on a family's copy of it, where it has the same id.
pub data Need { key id: Text, essential: Essential }

pub fn Essential.needed_by(self, household: Household) -> Int {
  @quantity * match @basis {
    :person => household.adults + household.children
    :adult => household.adults
    :child => household.children
    :home => 1
  }
}
