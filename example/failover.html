<!doctype html>
<meta charset="utf-8">
<title>Orders database</title>
<h1>Orders database</h1>

<h2>Failover</h2>
<ol>
  <li>Silence the pager with <code>alertctl mute orders</code>.</li>
  <li>Check the replica's lag:
    <pre>ssh db2.example.com lagcheck</pre>
    If it's over a minute, go to <a href="#recover">Recovery</a>.</li>
  <li>Stop the writers: <code>sudo systemctl stop orders-api</code></li>
</ol>
<p>From here on, the old primary takes no writes.</p>
<ol start="4">
  <li>Promote the replica. If that fails, go to step 8.</li>
  <li id="writers">Run <code>sudo systemctl start orders-api</code>.</li>
  <li>Run <code>alertctl unmute orders</code>.</li>
</ol>

<h2 id="recover">Recovery</h2>
<ol>
  <li>Copy the missing logs from db1.example.com.</li>
  <li>If the replica catches up, go to step 3 of Failover.</li>
  <li>Page the database team and stop.</li>
</ol>
