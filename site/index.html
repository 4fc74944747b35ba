<!doctype html>
<html lang="en">
<head>
  <meta charset="utf-8">
  <meta name="viewport" content="width=device-width, initial-scale=1">
  <meta name="description" content="Keep houseplants whose hidden roots take the shape of every pot they have lived in.">
  <link rel="icon" href="/icon.svg">
  <title>Time to Repot</title>
  %SCRIPTS%
  %STYLES%
</head>
<body></body>
</html>
