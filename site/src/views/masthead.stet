import ../state
import ./route { Route }

pub view Masthead() {
  <header>
    <hgroup>
      <p>"Club tour crew sheet"</p>
      <h1>{state.tour.title}</h1>
    </hgroup>
    <p class="stamp"><strong>"Draft"</strong>" for each pilot's own checks"</p>
    <Route/>
  </header>
}
