<!doctype html>
<html lang="en">
<head>
  <meta charset="utf-8">
  <meta name="viewport" content="width=device-width, initial-scale=1">
  <title>School Day Around Prayers</title>
  <meta name="description" content="Fit a pesantren's lessons, meals and recitation around its own prayer table, and print bell sheets that seldom change.">
  <link rel="icon" href="/icon.svg">
  %SCRIPTS%
  %STYLES%
</head>
<body></body>
</html>
