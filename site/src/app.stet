import ./rules/machine { Machine }
import ./rules/run { Run }
import ./scene/stage { Stage }

view Page() {
  <main>
    <h1>"Forty Steps to Breakfast"</h1>
    <Stage run={Run(Machine(:cottage))}/>
  </main>
}
