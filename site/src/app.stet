import ./desk { Desk }
import ./game
import ./masthead { Masthead }

view Page() {
  <div class="office light">
    <Masthead></Masthead>
    <Desk key={game.current.key}/>
  </div>
}
