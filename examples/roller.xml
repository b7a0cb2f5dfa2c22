<?xml version="1.0" encoding="UTF-8"?>
<scpd xmlns="urn:schemas-upnp-org:service-1-0">
  <actionList>
    <action>
      <name>SetPosition</name>
      <argumentList>
        <argument>
          <name>NewPosition</name>
          <direction>in</direction>
          <relatedStateVariable>Position</relatedStateVariable>
        </argument>
      </argumentList>
    </action>
    <action>
      <name>GetPosition</name>
      <argumentList>
        <argument>
          <name>CurrentPosition</name>
          <direction>out</direction>
          <relatedStateVariable>Position</relatedStateVariable>
        </argument>
      </argumentList>
    </action>
    <action>
      <name>Stop</name>
      <effectList>
        <effect><variable>Position</variable><stop/></effect>
      </effectList>
    </action>
  </actionList>
  <serviceStateTable>
    <stateVariable sendEvents="yes" travels="yes">
      <name>Position</name>
      <dataType>ui1</dataType>
      <allowedValueRange>
        <minimum>0</minimum><maximum>100</maximum><step>5</step>
      </allowedValueRange>
    </stateVariable>
  </serviceStateTable>
</scpd>
