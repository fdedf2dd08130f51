<!doctype html>
<html lang="en">
<head>
  <meta charset="utf-8">
  <meta name="viewport" content="width=device-width, initial-scale=1">
  <title>The Loft and the Pole</title>
  <meta name="description" content="Train homing pigeons, and keep them coming home as the magnetic pole wanders.">
  %SCRIPTS%
  %STYLES%
</head>
<body></body>
</html>
