<!doctype html>
<html lang="en">
<head>
  <meta charset="utf-8">
  <meta name="viewport" content="width=device-width, initial-scale=1">
  <title>Formwork Removal Rule Builder</title>
  <meta name="description" content="See which of the engineer's conditions holds up each floor of a tower, and what a cold week would cost.">
  <link rel="icon" href="/icon.svg">
  %SCRIPTS%
  %STYLES%
</head>
<body></body>
</html>
