import ./desk { Desk }

view Page() {
  <div class="office light"><Desk/></div>
}
