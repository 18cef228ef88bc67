<!doctype html>
<html lang="en">
<head>
  <meta charset="utf-8">
  <meta name="viewport" content="width=device-width, initial-scale=1">
  <title>One More Arm</title>
  <meta name="description" content="Finger-drum on a huge kit. The drummer has to reach every hit, and grows another arm each chorus.">
  %SCRIPTS%
  %STYLES%
</head>
<body></body>
</html>
