// The first screen that someone sees.
import ./layout { Shell }

view Home() at "/" in Shell { <h1>"Welcome"</h1> }
