ž3ö–%ˆÈH%*‘V1Ìi-ºVØƒ®×Ûck^è­"