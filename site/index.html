<!doctype html>
<html lang="en">
<head>
  <meta charset="utf-8">
  <meta name="viewport" content="width=device-width, initial-scale=1">
  <title>Reeling In the Marmot</title>
  <meta name="description" content="Play a boot-stealing marmot like a fish, on a very long bootlace.">
  <meta name="theme-color" content="#21150f">
  <link rel="icon" href="/boot.svg">
  %SCRIPTS%
  %STYLES%
</head>
<body></body>
</html>
