<!doctype html>
<html lang="en">
<head>
  <meta charset="utf-8">
  <meta name="viewport" content="width=device-width, initial-scale=1">
  <title>Pour Your Own Dice</title>
  <meta name="description" content="Pour 21 pips across six faces, and make dice that beat one another in a circle.">
  <meta name="theme-color" content="#0d2b2a">
  <link rel="icon" href="/icon.svg">
  %SCRIPTS%
  %STYLES%
</head>
<body></body>
</html>
