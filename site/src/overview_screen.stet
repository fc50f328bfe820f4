// The first screen.
import ./layout { Shell }

view Overview() at "/" in Shell { <h1>"Overview"</h1> }
