// The first screen.
import ./layout { Shell }

view DeskScreen() at "/" in Shell { <h1>"Desk"</h1> }
