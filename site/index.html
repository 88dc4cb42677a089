<!doctype html>
<html lang="en">
<head>
  <meta charset="utf-8">
  <meta name="viewport" content="width=device-width, initial-scale=1">
  <title>Four Terminals, One Sealed Tin</title>
  <meta name="description" content="Clip a battery and a meter to a sealed tin, and work out the circuit inside.">
  <link rel="icon" href="/icon.svg">
  %SCRIPTS%
  %STYLES%
</head>
<body></body>
</html>
