<!doctype html>
<html lang="en">
<head>
  <meta charset="utf-8">
  <meta name="viewport" content="width=device-width, initial-scale=1">
  <meta name="description" content="Aim a pulse of white light into a cut gem, and watch its seven colors part in slow motion.">
  <title>One Flash Through a Diamond</title>
  %SCRIPTS%
  %STYLES%
</head>
<body></body>
</html>
