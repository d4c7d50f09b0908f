import ./rules/run { Run }
import ./scene/stage { Stage }
import ./showpieces { showpiece }

view Page() {
  <main>
    <h1>"Forty Steps to Breakfast"</h1>
    <Stage run={Run(showpiece(:cottage))}/>
  </main>
}
