
--------------------------------------------------------------
