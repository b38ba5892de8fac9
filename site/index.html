<!doctype html>
<html lang="en">
<head>
  <meta charset="utf-8">
  <meta name="viewport" content="width=device-width, initial-scale=1">
  <title>Before the Coins Run Out</title>
  <meta name="description" content="A pay phone with no display, a relative who won't stop talking, and your own sense of time.">
  <link rel="icon" href="/coin.svg">
  %SCRIPTS%
  %STYLES%
</head>
<body></body>
</html>
