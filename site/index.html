<!doctype html>
<html lang="en">
<head>
  <meta charset="utf-8">
  <meta name="viewport" content="width=device-width, initial-scale=1">
  <title>The Mirror Plays On</title>
  <meta name="description" content="Improvise on a keyboard. When you pause, your reflection carries on in your style.">
  %SCRIPTS%
  %STYLES%
</head>
<body></body>
</html>
