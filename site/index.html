<!doctype html>
<html lang="en">
<head>
  <meta charset="utf-8">
  <meta name="viewport" content="width=device-width, initial-scale=1">
  <meta name="description" content="An outline of how a library’s digital copies descend from one another, showing what each has lost and which cannot be made again.">
  <link rel="icon" href="/icon.svg">
  <title>Copies Made From Copies</title>
  %SCRIPTS%
  %STYLES%
</head>
<body></body>
</html>
