<!doctype html>
<html lang="en">
<head>
  <meta charset="utf-8">
  <meta name="viewport" content="width=device-width, initial-scale=1">
  <title>The Seven-Armed Guest</title>
  <meta name="description" content="Host an alien sea star, and learn its healing rule well enough to help it grow the shape it wants.">
  <link rel="icon" href="icon.svg">
  %SCRIPTS%
  %STYLES%
</head>
<body></body>
</html>
