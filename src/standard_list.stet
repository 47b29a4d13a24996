// A list for a new agency to start from. Its prices are only a guess, for a supervisor to correct.
import ../share/money { Amount }
import ../share/needs { Basis, Essential, Picture, Quantity, Title }

pub const essentials: List<Essential> = [
  essential("Bed", :bed, 1, :person, 140),
  essential("Bedding set", :bedding, 1, :person, 35),
  essential("Dining table", :table, 1, :home, 90),
  essential("Chair", :chair, 1, :person, 20),
  essential("Sofa", :sofa, 1, :home, 180),
  essential("Lamp", :lamp, 2, :home, 15),
  essential("Pots and pans", :cooking, 1, :home, 45),
  essential("Dishes and cutlery", :dishes, 1, :person, 8),
  essential("Towel", :bath, 2, :person, 6),
  essential("Cleaning supplies", :cleaning, 1, :home, 30),
  essential("First groceries", :food, 1, :home, 120),
  essential("Winter coat", :clothes, 1, :person, 40),
  essential("School bag", :school, 1, :child, 25),
  essential("Phone", :phone, 1, :adult, 60),
]

fn essential(
  name: Title,
  picture: Picture,
  quantity: Quantity,
  basis: Basis,
  list_price: Amount,
) -> Essential {
  Essential { name, picture, quantity, basis, list_price }
}
