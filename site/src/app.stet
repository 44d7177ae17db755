import ./art/figure { Figure }
import ./art/people { Person }
import ./art/pictures { Picture }
import ./rules/cards { Thing }

view Page() {
  <main>
    <h1>"The Aunts Remember Everyone"</h1>
    for person in Person.all { <Figure person={person}/> }
    for thing in Thing.all { <Picture thing={thing}/> }
  </main>
}
