import icons { Icon }
import widgets/toasts
import ./assignment { Assignment }
import ./attempt { Attempt }
import ./clutter { Clutter }
import ./desk { Desk }
import ./game
import ./help { Help }
import ./masthead { Masthead }
import ./navigation
import ./own_secret { OwnSecretForm }
import ./progress { Progress }
import ./report { Report }
import ./search { nearest_solution }
import ./sound
import ./typing

// Every hint and every star goes through the saved progress, which remembers the hints.
claim never uses Attempt.take_hint except [Progress.give_hint]
claim never uses Report.of except [Progress.send]
claim never uses nearest_solution except [Progress.give_hint, Assignment.checked]

// Every fax goes through the one function that reads the paper.
claim never uses game.send except [typing.send]

// Every move between memos goes through the one function that resets the typing.
claim never uses game.open_round except [navigation.open]
claim never uses game.open_overtime except [navigation.open]

view Page() {
  var is_help_open = false

  <div class="office light">
    <Masthead>
      <button class="ghost" aria-label="Your own secret" on.click={own_secret.open_form()}>
        <Icon name={icons.key_round}/><span>"Your own secret"</span>
      </button>
      <button
        class="ghost icon"
        aria-label="Sound"
        aria-pressed={sound.is_on}
        on.click={sound.toggle()}
      >
        <Icon name={if sound.is_on { icons.volume_2 } else { icons.volume_x }}/>
      </button>
      <button class="ghost icon" aria-label="How to play" on.click={@is_help_open = true}>
        <Icon name={icons.circle_help}/>
      </button>
    </Masthead>
    <Desk key={game.current.keys}/>
    <Clutter/>
    <OwnSecretForm on.draft={navigation.go_to_link(value)}/>
    if @is_help_open { <Help on.close={@is_help_open = false}/> }
    <toasts.ToastList/>
  </div>
}
