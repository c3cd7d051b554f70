import icons { Icon }
import widgets/toasts
import ./desk { Desk }
import ./game
import ./masthead { Masthead }
import ./own_secret { OwnSecretForm }

view Page() {
  <div class="office light">
    <Masthead>
      <button class="ghost" aria-label="Your own secret" on.click={own_secret.open_form()}>
        <Icon name={icons.key_round}/><span>"Your own secret"</span>
      </button>
    </Masthead>
    <Desk key={game.current.key}/>
    <OwnSecretForm/>
    <toasts.ToastList/>
  </div>
}
