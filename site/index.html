<!doctype html>
<html lang="en">
<head>
  <meta charset="utf-8">
  <meta name="viewport" content="width=device-width, initial-scale=1">
  <title>Soaking Off the Stamps</title>
  <meta name="description" content="A puzzle: dip an envelope in warm water, and float its stamps into the layout that the album shows.">
  <meta name="theme-color" content="#142825">
  <link rel="icon" href="/icon.svg">
  %SCRIPTS%
  %STYLES%
</head>
<body></body>
</html>
