import ./fax { Fax, PaperShading }
import ./week

view Page() {
  live assignment = week.assignment_for(1, 1)

  <main class="light">
    <PaperShading/>
    <Fax
      delivery={week.round(1).deliveries[0]}
      subject={@assignment.subject}
      memo={@assignment.draft}
    />
  </main>
}
