import widgets/tooltips
import ./views/crew_sheet { CrewSheet }
import ./views/masthead { Masthead }

view Page() {
  <div>
    <Masthead/>
    <main><CrewSheet/></main>
    <footer>
      "Times are for still air, with nothing added for taxi or climb. Fuel is weighed as avgas, at "
      "0.72 kg a liter, and each leg starts with just the fuel that's shown. Wind, balance and "
      "runways aren't checked. The sample's aircraft and their figures are invented."
    </footer>
    <tooltips.Tooltips/>
  </div>
}
