<!doctype html>
<html lang="en">
<head>
  <meta charset="utf-8">
  <meta name="viewport" content="width=device-width, initial-scale=1">
  <title>The Lids Are Leaving</title>
  <meta name="description" content="A game of love and leftovers. Add a lid or a tub to the cupboard, and watch the breakups spread.">
  <link rel="icon" href="/icon.svg">
  %SCRIPTS%
  %STYLES%
</head>
<body></body>
</html>
