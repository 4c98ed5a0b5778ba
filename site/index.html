<!doctype html>
<html lang="en">
<head>
  <meta charset="utf-8">
  <meta name="viewport" content="width=device-width, initial-scale=1">
  <title>Tuning runs compared fairly</title>
  <meta name="description" content="Is a method really better, or was it just given more tries?">
  %SCRIPTS%
  %STYLES%
</head>
<body></body>
</html>
