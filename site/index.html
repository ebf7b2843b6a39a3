<!doctype html>
<html lang="en">
<head>
  <meta charset="utf-8">
  <meta name="viewport" content="width=device-width, initial-scale=1">
  <title>The Scroll Comes Around</title>
  <meta name="description" content="A drawing puzzle in a hand-cranked paper theater, where every line that you ink comes around again.">
  <link rel="icon" href="/icon.svg">
  %SCRIPTS%
  %STYLES%
</head>
<body></body>
</html>
