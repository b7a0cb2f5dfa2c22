<?xml version="1.0" encoding="UTF-8"?>
<scpd xmlns="urn:schemas-upnp-org:service-1-0">
  <actionList>
    <action>
      <name>SetPosition</name>
      <argumentList>
        <argument>
          <name>NewPosition</name>
          <direction>in</direction>
          <relatedStateVariable>Position</relatedStateVariable>
        </argument>
      </argumentList>
    </action>
    <action>
      <name>GetPosition</name>
      <argumentList>
        <argument>
          <name>CurrentPosition</name>
          <direction>out</direction>
          <relatedStateVariable>Position</relatedStateVariable>
        </argument>
      </argumentList>
    </action>
    <action>
      <name>Open</name>
      <effectList>
        <effect><variable>Position</variable><value>100</value></effect>
      </effectList>
    </action>
    <action>
      <name>MoveBy</name>
      <argumentList>
        <argument>
          <name>Distance</name>
          <direction>in</direction>
          <relatedStateVariable>A_ARG_TYPE_Distance</relatedStateVariable>
        </argument>
      </argumentList>
      <effectList>
        <effect><variable>Position</variable></effect>
      </effectList>
    </action>
    <action>
      <name>SetLock</name>
      <argumentList>
        <argument>
          <name>NewLocked</name>
          <direction>in</direction>
          <relatedStateVariable>Locked</relatedStateVariable>
        </argument>
      </argumentList>
    </action>
    <action>
      <name>Reset</name>
    </action>
  </actionList>
  <serviceStateTable>
    <stateVariable sendEvents="yes">
      <name>Position</name>
      <dataType>ui1</dataType>
      <allowedValueRange>
        <minimum>0</minimum><maximum>100</maximum><step>5</step>
      </allowedValueRange>
    </stateVariable>
    <stateVariable sendEvents="yes">
      <name>Locked</name>
      <dataType>boolean</dataType>
    </stateVariable>
    <stateVariable sendEvents="no">
      <name>A_ARG_TYPE_Distance</name>
      <dataType>i1</dataType>
      <allowedValueRange>
        <minimum>-100</minimum><maximum>100</maximum><step>5</step>
      </allowedValueRange>
    </stateVariable>
  </serviceStateTable>
</scpd>
