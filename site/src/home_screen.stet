// The first screen that someone sees once they've signed in.
import ./layout { Shell }

view HomeScreen() at "/" in Shell { <h1>"Your beef"</h1> }
