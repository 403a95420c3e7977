<!doctype html>
<html lang="en">
<head>
  <meta charset="utf-8">
  <meta name="viewport" content="width=device-width, initial-scale=1">
  <meta name="description" content="Start clockwork metronomes on rolling boards, and hear their ticks gather into step.">
  <link rel="icon" href="/icon.svg">
  <title>Metronomes on a Board</title>
  %SCRIPTS%
  %STYLES%
</head>
<body></body>
</html>
