import ../sample
import ../state
import ./route { Route }

pub view Masthead() {
  <header id="top">
    <hgroup>
      <p>
        "Club tour crew sheet"
        if state.tour.title == sample.island_week.title { " · an invented sample" }
      </p>
      <h1>{state.tour.title}</h1>
    </hgroup>
    <p class="stamp"><strong>"Draft"</strong>" for each pilot's own checks"</p>
    <Route/>
  </header>
}
