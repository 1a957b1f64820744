<!doctype html>
<html lang="en">
<head>
  <meta charset="utf-8">
  <meta name="viewport" content="width=device-width, initial-scale=1">
  <meta name="description" content="Graft a dozen invented apples onto one backyard tree, and keep the vigorous ones from starving the delicate ones.">
  <link rel="icon" href="/apple.svg">
  <title>One Tree, Twelve Apples</title>
  %SCRIPTS%
  %STYLES%
</head>
<body></body>
</html>
