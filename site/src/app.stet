import ./stage { Stage }

view Page() {
  <main class="dark">
    <h1>"The Owl Who Should Leave"</h1>
    <Stage/>
  </main>
}
