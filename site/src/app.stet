import ./views/map { LineMap }

view Page() {
  <main>
    <h1>"Too Long for the Loop"</h1>
    <LineMap/>
  </main>
}
