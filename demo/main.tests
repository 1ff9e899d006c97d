import system { FakeLog, FakeStdout }

test "each city gets its own page" {
  var stdout = FakeStdout.new()
  code = with Stdout = edit stdout, Log = FakeLog.new() { main() }
  expect code == 0
  expect stdout.out.utf8_lossy() == """
    <!doctype html>
    <meta charset="utf-8">
    <title>Now delivering in São Paulo</title>
    <h1>Hello, São Paulo!</h1>
    <a href="/menu?city=S%C3%A3o%20Paulo" title="Rice &amp; &quot;Feijão&quot;">Menu</a>
    <p title="Mon-Fri 9-22
    Sat &amp; Sun 11-23">Mon-Fri 9-22<br>Sat &amp; Sun 11-23</p>
    <h2>Mains</h2>
    <p>Rice &amp; "Feijão", Moqueca, Pastel</p>
    <h2>Soups</h2>
    <p>Coming soon</p>
    <h2>Desserts</h2>
    <p>Brigadeiro</p>
    <p>Delivery is R$ 4,90.</p>
    <a href="https://help.example/br?lang=pt&amp;from=launch">Get help</a>
    <!doctype html>
    <meta charset="utf-8">
    <title>Now delivering in St. John's</title>
    <h1>Hello, St. John's!</h1>
    <p>We open in St. John's soon, with Fish &amp; Chips &lt;3.</p>
    <p>Delivery is free.</p>
    <a href="tel:+17095550100">Get help</a>

    """
}
