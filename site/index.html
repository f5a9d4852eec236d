<!doctype html>
<html lang="en">
<head>
  <meta charset="utf-8">
  <meta name="viewport" content="width=device-width, initial-scale=1">
  <title>Toll Plaza Lane Plan</title>
  <meta name="description" content="Arrange toll lanes, and weigh the time that drivers wait against the live lanes that collectors cross on foot.">
  %SCRIPTS%
  %STYLES%
</head>
<body></body>
</html>
